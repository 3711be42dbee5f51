package syscall

type SysProcAttr struct{ HideWindow bool }
