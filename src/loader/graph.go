package loader

import "slices"

type graph[Node comparable] map[Node][]Node

// reach returns these nodes, and all that they lead to, directly or not.
func (g graph[Node]) reach(nodes ...Node) map[Node]bool {
	reached := map[Node]bool{}
	for waiting := slices.Clone(nodes); len(waiting) > 0; waiting = waiting[1:] {
		if node := waiting[0]; !reached[node] {
			reached[node] = true
			waiting = append(waiting, g[node]...)
		}
	}
	return reached
}

func (g graph[Node]) reversed() graph[Node] {
	result := graph[Node]{}
	for from, targets := range g {
		for _, to := range targets {
			result[to] = append(result[to], from)
		}
	}
	return result
}
