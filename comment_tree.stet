// Reading views of a moderated comment tree.
