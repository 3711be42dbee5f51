// The tests use this small stand-in for the standard library, and the scripts use the real one.
package fmt

type Stringer interface{ String() string }

func Sprint(value any) string {
	switch value := value.(type) {
	case error:
		return value.Error()
	case Stringer:
		return value.String()
	}
	return "?"
}
