package loader

import (
	"go/scanner"
	"go/token"
	"iter"
	"regexp"
	"sync"
)

// A Word may be the name of a declaration.
type Word struct {
	Offset int
	Text   string
}

// scan returns each token of a Go file with its kind. It leaves out comments, and goes on past errors.
func (f *File) scan() iter.Seq2[token.Token, Word] {
	return func(yield func(token.Token, Word) bool) {
		var s scanner.Scanner
		tokens := token.NewFileSet().AddFile(f.Path, -1, len(f.Bytes))
		s.Init(tokens, f.Bytes, nil, 0)
		for pos, kind, text := s.Scan(); kind != token.EOF; pos, kind, text = s.Scan() {
			if !yield(kind, Word{tokens.Offset(pos), text}) {
				return
			}
		}
	}
}

// An UncheckedWord is explained in survey.stet.
type UncheckedWord struct {
	Word
	MayBeImported bool
}

// UncheckedWords returns the identifiers that no build gave a meaning.
func (m *Module) UncheckedWords(isChecked func(token.Pos) bool) iter.Seq2[*File, UncheckedWord] {
	isPackageName := map[string]bool{}
	for _, file := range m.Files {
		if file.Syntax != nil && !file.IsVendored() {
			isPackageName[file.Syntax.Name.Name] = true
		}
	}

	return func(yield func(*File, UncheckedWord) bool) {
		for _, file := range m.possibleUsers() {
			importNames := sync.OnceValue(file.importNames)
			for word, qualifier := range file.codeWords() {
				if isChecked(file.Tokens.Pos(word.Offset)) {
					continue
				}
				if !yield(file, UncheckedWord{word, isPackageName[qualifier] || importNames()[qualifier]}) {
					return
				}
			}
		}
	}
}

// codeWords returns the identifiers in a Go file, even one that doesn't parse. It leaves out the
// package's name, and the x in cgo's C.x. Each has its qualifier, which is the token before its dot.
// If it has no dot, that's ".", the name of an import that needs no qualifier.
func (f *File) codeWords() iter.Seq2[Word, string] {
	return func(yield func(Word, string) bool) {
		if f.Syntax == nil {
			return
		}

		usesCgo := f.UsesCgo()
		var last [3]string // The tokens before this one, in order.
		for kind, word := range f.scan() {
			text := word.Text
			followsC := usesCgo && last[0] != "." && last[1] == "C" && last[2] == "."
			isName := kind == token.IDENT && text != "_" && last[2] != "package" && !followsC
			qualifier := "."
			if last[2] == "." {
				qualifier = last[1]
			}
			if isName && !yield(word, qualifier) {
				return
			}
			if kind != token.IDENT {
				text = kind.String()
			}
			last = [3]string{last[1], last[2], text}
		}
	}
}

var (
	directive = regexp.MustCompile(`(?m)^[ \t]*//(?:go:linkname|export) (.*)`)
	word      = regexp.MustCompile(`([\pL\pN_]+)`)

	// Assembly names a function or a variable as ·name. Through go_asm.h, it names a constant as
	// const_name and a field as Type_name.
	assemblyName = regexp.MustCompile(`·([\pL\pN_]+)|([\pL\pN_]+_[\pL\pN_]+)`)
)

// LinkerWords returns the names in assembly files and those that they include, and in Go files'
// //go:linkname and //export.
func (m *Module) LinkerWords() iter.Seq2[*File, Word] {
	return func(yield func(*File, Word) bool) {
		for _, file := range m.possibleUsers() {
			for _, word := range file.linkerWords() {
				if !yield(file, word) {
					return
				}
			}
		}
	}
}

func (f *File) linkerWords() (words []Word) {
	if f.isSkipped {
		return nil
	}
	if f.Syntax == nil && f.Path != "go.mod" {
		return f.matches(assemblyName, 0, len(f.Bytes))
	}
	for _, line := range f.matches(directive, 0, len(f.Bytes)) {
		words = append(words, f.matches(word, line.Offset, line.Offset+len(line.Text))...)
	}
	return words
}

// It returns the last group of each match that took part in it.
func (f *File) matches(pattern *regexp.Regexp, from, to int) (words []Word) {
	for _, match := range pattern.FindAllSubmatchIndex(f.Bytes[from:to], -1) {
		for match[len(match)-1] < 0 {
			match = match[:len(match)-2]
		}
		start, end := from+match[len(match)-2], from+match[len(match)-1]
		words = append(words, Word{start, string(f.Bytes[start:end])})
	}
	return words
}
