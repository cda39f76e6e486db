package commenttree

import (
	"os"
	"os/exec"
	"path/filepath"
	"regexp"
	"strings"
	"testing"
)

// This calls the functions that README.md shows, on the story of its first program.
const caller = `package main

import (
	"errors"
	"fmt"

	"commenttree"
)

func must(errs ...error) {
	if err := errors.Join(errs...); err != nil {
		panic(err)
	}
}

func main() {
	story, err := commenttree.New()
	must(err, story.Post(1), story.Post(2), story.Reply(3, 2), story.Post(4), story.SetScore(3, 40))
	first, err := story.Open(7, commenttree.Budget{Rows: 3, BranchRows: 2})
	must(err, readOn(story, 7, first))

	resent, err := catchUp(story, 7, first.Receipt)
	must(err)
	fresh, err := catchUp(story, 7, commenttree.NoReceipt)
	must(err, story.TrimViews(50_000))
	fmt.Println(resent.StartedView, resent.Removed, fresh.StartedView)
}
`

const callerOutput = "2 1 4 [3]\nfalse [3] true\n"

// This takes the setup, the examples and the first one's output from README.md, and runs them in a
// new module.
func TestAServerBuildsAsTheReadmeSays(t *testing.T) {
	project, err := filepath.Abs("..")
	check(t, err)
	readme, err := os.ReadFile(filepath.Join(project, "README.md"))
	check(t, err)
	blocks := map[string][]string{}
	for _, block := range regexp.MustCompile("(?s)```(\\w+)\n(.*?)```").FindAllStringSubmatch(string(readme), -1) {
		blocks[block[1]] = append(blocks[block[1]], block[2])
	}
	program, functions := blocks["go"][0], strings.Join(blocks["go"][1:], "")
	commands := strings.Split(strings.TrimSpace(blocks["sh"][0]), "\n")
	setup, start := commands[:len(commands)-1], commands[len(commands)-1]
	programOutput := blocks["text"][len(blocks["text"])-1]

	for _, mode := range []string{"plain", "vendored"} {
		t.Run(mode, func(t *testing.T) {
			folder := t.TempDir()
			run := func(line string) string {
				words := strings.Fields(line)
				command := exec.Command(words[0])
				for _, word := range words[1:] {
					command.Args = append(command.Args, strings.Replace(word, "PATH", project, 1))
				}
				command.Dir = folder
				output, err := command.CombinedOutput()
				if err != nil {
					t.Fatalf("%s: %v\n%s", line, err, output)
				}
				return string(output)
			}
			save := func(source string) {
				check(t, os.WriteFile(filepath.Join(folder, "main.go"), []byte(source), 0o600))
			}

			save(program)
			for _, line := range setup {
				run(line)
			}
			if mode == "vendored" {
				run("go mod vendor")
			}
			if output := run(start); output != programOutput {
				t.Error(output)
			}

			save(caller + functions)
			if output := run(start); output != callerOutput {
				t.Error(output)
			}
		})
	}
}
