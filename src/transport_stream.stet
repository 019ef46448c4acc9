// Tells an MPEG transport stream from an error page or a file that's only partly written.

const packet_size = 188
const sync_byte = 0x47

pub fn is_whole(file: [u8]) -> Bool {
  not file.is_empty()
    and file.size % packet_size == 0
    and file.chunks(packet_size).all(packet => packet[0] == sync_byte)
}

expect is_whole("G".repeat(376))
expect not is_whole(each("", "<html>", "G".repeat(375), "G".repeat(188) + "x".repeat(188)))
