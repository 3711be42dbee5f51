package json

type Marshaler interface{ MarshalJSON() ([]byte, error) }

func Marshal(value any) ([]byte, error) { return value.(Marshaler).MarshalJSON() }
