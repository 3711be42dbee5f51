// Package shapes is the module that README.md's examples rename things in.
package shapes

// A Shape covers part of the plane.
type Shape interface{ Area() int }

type Square struct{ Side int }

func (s Square) Area() int { return s.Side * s.Side }

func Total(shapes ...Shape) (total int) {
	for _, shape := range shapes {
		total += shape.Area()
	}
	return total
}

var Unit Shape = Square{Side: 1}
