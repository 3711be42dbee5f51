package encoding

import "reflect"

type marshaler interface{ Marshal() string }

var marshalerType = reflect.TypeFor[marshaler]()
