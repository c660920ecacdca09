# Main Line of Citations

Finds the chain of papers that carries the most citation routes through a field.
