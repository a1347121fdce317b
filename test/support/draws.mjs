// Returns a function that picks one of its choices, and picks the same ones on every run.
export function draws() {
  let seed = 1
  return choices => choices[(seed = seed * 48271 % 2147483647) % choices.length]
}
