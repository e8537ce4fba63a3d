// Writes a built street's code, as link.stet does.
export function sealed(body) {
  const checksum = [...Buffer.from(body)].reduce((sum, byte) => (sum * 257 + byte) % 4294967291, 1)
  return body.length.toString(16).padStart(4, "0") + checksum.toString(16).padStart(8, "0") + body
}

export const code_of = (name, street) =>
  sealed(Buffer.from(JSON.stringify([name, street])).toString("base64url"))
