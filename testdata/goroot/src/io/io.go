package io

type Writer interface{ Write([]byte) }

type File struct{}

func (File) Name() string { return "" }

func Copy(Writer) {}
