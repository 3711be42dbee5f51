package syscall

func Gettid() {}
