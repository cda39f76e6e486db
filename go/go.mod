module commenttree

go 1.24
