package commenttree

import (
	"os"
	"os/exec"
	"path/filepath"
	"regexp"
	"strings"
	"testing"
)

const server = `package main

import (
	"errors"
	"fmt"

	"commenttree"
)

func main() {
	story, err := commenttree.New()
	err = errors.Join(err, story.Post(1), story.Post(2), story.Reply(3, 2), story.Reply(4, 3))
	if err := errors.Join(err, example(), goTo(story, 7)); err != nil {
		panic(err)
	}
}
`

// This takes the setup and the examples from README.md, and runs them in a new module.
func TestAServerBuildsAsTheReadmeSays(t *testing.T) {
	project, err := filepath.Abs("..")
	check(t, err)
	readme, err := os.ReadFile(filepath.Join(project, "README.md"))
	check(t, err)
	setup := strings.Fields(string(regexp.MustCompile("`(go mod edit .*?)`").FindSubmatch(readme)[1]))
	source := []byte(server)
	for _, example := range regexp.MustCompile("(?s)```go\n(.*?)```").FindAllSubmatch(readme, -1) {
		source = append(source, example[1]...)
	}

	for _, mode := range []string{"plain", "vendored"} {
		t.Run(mode, func(t *testing.T) {
			folder := t.TempDir()
			run := func(words ...string) string {
				command := exec.Command(words[0])
				for _, word := range words[1:] {
					command.Args = append(command.Args, strings.Replace(word, "PATH", project, 1))
				}
				command.Dir = folder
				output, err := command.CombinedOutput()
				if err != nil {
					t.Fatalf("%v: %v\n%s", words, err, output)
				}
				return string(output)
			}

			check(t, os.WriteFile(filepath.Join(folder, "main.go"), source, 0o600))
			run("go", "mod", "init", "server")
			run(setup...)
			if mode == "vendored" {
				run("go", "mod", "vendor")
			}
			run("go", "build")
			if output := run("./server"); output != "2 1 4 [3]\n2 false\n2 true true\n" {
				t.Error(output)
			}
		})
	}
}
