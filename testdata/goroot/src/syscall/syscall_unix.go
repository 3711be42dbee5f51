//go:build unix

package syscall

type SysProcAttr struct{ Setsid bool }

func Kill() {}
