module commenttree

go 1.25
