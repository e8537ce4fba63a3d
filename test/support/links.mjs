// Writes a built street's code, as link.stet does.
export function sealed(body) {
  const checksum = [...Buffer.from(body)].reduce((sum, byte) => (sum * 257 + byte) % 4294967291, 1)
  return body.length.toString(16).padStart(4, "0") + checksum.toString(16).padStart(8, "0") + body
}

export const code_of = (name, street) =>
  sealed(Buffer.from(JSON.stringify([name, street])).toString("base64url"))

// The address of the first draft under this name. It's a copy of street 1, so "2L 2L" wins it.
export const first_draft = (name = "My street") =>
  `/?built=${code_of(name, [[13404, 13392, 12404], [10490070], []])}`
