// Package unnamed lists a module's structs that have no name, and all of the types that they're made
// of, so that structs from different builds can be compared.
package unnamed

import (
	"fmt"
	"go/token"
	"go/types"
	"maps"
	"slices"

	"saferename/src/loader"
	"saferename/src/typeparts"
)

// A Kind is spelled like a TypeKind in survey.stet, which also explains Type, Part and Struct.
type Kind string

const (
	structKind    Kind = "structure"
	interfaceKind Kind = "interface"
	unknownKind   Kind = "unknown"
	otherKind     Kind = "other"
)

type Type struct {
	Kind    Kind
	Details string
	Parts   []Part
}

type Part struct {
	Member *int
	TypeID int
}

type Struct struct {
	TypeID     int
	IsAsserted bool
}

// A Table has each type once, however many builds have it. A type's id is its position in Types.
type Table struct {
	Types       []Type
	idsByText   map[string]int
	firstFields map[int]token.Pos // by the id of each struct that was added
	demands     map[loader.Demand]bool
}

func NewTable() *Table {
	return &Table{idsByText: map[string]int{}, firstFields: map[int]token.Pos{}, demands: map[loader.Demand]bool{}}
}

func (t *Table) AddDemands(demands []loader.Demand) {
	for _, demand := range demands {
		t.demands[demand] = true
	}
}

// Structs returns those that were added, in the order of their ids.
func (t *Table) Structs() (structs []Struct) {
	demanded := loader.Demanded(t.demands)
	for _, id := range slices.Sorted(maps.Keys(t.firstFields)) {
		structs = append(structs, Struct{id, demanded[t.firstFields[id]]})
	}
	return structs
}

// A Writer adds one build's structs to a table. Unlike the table, it keeps that build in memory.
type Writer struct {
	table         *Table
	ids           map[types.Type]int
	declarationId func(types.Object) int
}

func (t *Table) NewWriter(declarationId func(types.Object) int) Writer {
	return Writer{t, map[types.Type]int{}, declarationId}
}

func (w Writer) AddStruct(fields *types.Struct) {
	w.table.firstFields[w.typeId(fields)] = fields.Field(0).Pos()
}

func (w Writer) typeId(t types.Type) int {
	t = types.Unalias(t)
	if id, ok := w.ids[t]; ok {
		return id
	}

	kind := otherKind
	switch t.(type) {
	case *types.TypeParam:
		kind = unknownKind
	case *types.Struct:
		kind = structKind
	case *types.Interface:
		kind = interfaceKind
		w.ids[t] = w.addType(unknownKind, "", nil) // Its methods can lead back to it.
	}
	details, parts := typeparts.Of(t)
	w.ids[t] = w.addType(kind, details, parts)
	return w.ids[t]
}

func (w Writer) addType(kind Kind, details string, parts []typeparts.Part) int {
	result := Type{Kind: kind, Details: details}
	text := fmt.Appendf(nil, "%s %q", kind, details)
	for _, found := range parts {
		part := Part{TypeID: w.typeId(found.Type)}
		text = fmt.Append(text, ";", part.TypeID)
		if found.Member != nil {
			member := w.declarationId(found.Member)
			part.Member, text = &member, fmt.Append(text, ",", member)
		}
		result.Parts = append(result.Parts, part)
	}

	id, ok := w.table.idsByText[string(text)]
	if !ok {
		id = len(w.table.Types)
		w.table.idsByText[string(text)] = id
		w.table.Types = append(w.table.Types, result)
	}
	return id
}
