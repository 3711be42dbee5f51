package io

type Writer interface{ Write([]byte) }

type Info struct{ Size int }

type File struct{}

func (File) Name() string { return "" }

func Copy(Writer) {}
