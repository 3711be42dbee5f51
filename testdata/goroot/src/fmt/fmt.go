// The tests use this small stand-in for the standard library, and the scripts use the real one.
package fmt

type stringer interface{ String() string }

type Stringer interface{ String() string }

func Sprint(value any) string {
	switch value := value.(type) {
	case error:
		return value.Error()
	case Stringer:
		return value.String()
	case stringer:
		return value.String()
	}
	return "?"
}

func Println(...any) {}
