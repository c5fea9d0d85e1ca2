// Writes a bitmap as a PNG file, without compression.

import crc
import cutout { Bitmap }

pub fn encode(image: Bitmap) -> List<u8> {
  require image.width > 0, image.height > 0

  var header = List<u8>()
  header.put_be32(u32(image.width))
  header.put_be32(u32(image.height))
  header.extend([8, 6, 0, 0, 0])  // 8-bit RGBA, not interlaced

  var rows = List<u8>()
  for row in image.rgba.chunks(image.width * 4) {
    rows.push(0)  // no filter
    rows.extend(row)
  }

  var file: List<u8> = [0x89, 'P', 'N', 'G', '\r', '\n', 0x1a, '\n']
  put_chunk(edit file, "IHDR", header)
  put_chunk(edit file, "IDAT", stored_zlib(rows))
  put_chunk(edit file, "IEND", [])
  file
}

fn put_chunk(edit file: List<u8>, name: Str, body: [u8]) {
  file.put_be32(u32(body.size))
  file.extend(name)
  file.extend(body)
  file.put_be32(crc.crc32(crc.crc32(0, name), body))
}

fn stored_zlib(bytes: [u8]) -> List<u8> {
  var stream: List<u8> = [0x78, 0x01]
  for start in 0..bytes.size by 0xffff {
    block = bytes[start..].first_items(0xffff)
    stream.push(if start + block.size == bytes.size { 1 } else { 0 })
    stream.put_le16(u16(block.size))
    stream.put_le16(~u16(block.size))
    stream.extend(block)
  }

  var low = 1, high = 0  // Adler-32
  for byte in bytes {
    low = (low + byte) % 65_521
    high = (high + low) % 65_521
  }

  stream.put_be32(u32((high << 16) | low))
  stream
}
