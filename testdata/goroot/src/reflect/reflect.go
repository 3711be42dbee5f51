package reflect

func TypeOf(value any) any { return value }

func TypeFor[T any]() any { return TypeOf((*T)(nil)) }
