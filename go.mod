module saferename

go 1.25
