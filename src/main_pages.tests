// Whole pages, byte for byte, so that no change to them goes unnoticed. After a change that's
// meant, look at the new page, and then take the first 16 digits of what `sha256sum` prints for it.
import codec
import sha256
import server/scenarios { run_command, write_file }
import ./main { with_tool }
import ./samples

fn digest_of_page(arguments: Str) -> Text {
  printed = run_command(arguments)
  expect printed.exit_code == 0 and printed.stderr == ""
  codec.hex(sha256.sha256(printed.stdout)[..8])
}

// Seed 892 has four splashes, and 74 has none.
test "the usual eight's pages match their digests" with scenarios {
  (arguments, digest) = each(
    ("", "3bddbdf3d4ae0b47"),
    ("--seed 892", "d4321d3b30e498cf"),
    ("--seed 74", "3221bd2545983b56"),
    ("--top 3", "016281698e070f80"),
    ("--seed -7 --evenings 1", "36b0cb973ff04c6c"),
  )
  with_tool(() => { expect digest_of_page(arguments) == digest })
}

test "the pages of classes from files match their digests" with scenarios {
  (file, options, digest): (Text, Text, Text) = each(
    (samples.edge_file, "-s 3 -e 4", "1a9eee802d732803"),
    (samples.alike_file, "-e 3", "fdfe7578c2ff3a09"),
    (samples.varied_file(32), "-e 2 --top 1", "70d3aa2f281c0373"),
    (samples.right_to_left_file, "", "c3c474c615822494"),
  )
  with_tool(() => {
    write_file("class.txt", file)
    expect digest_of_page("-c class.txt {options}") == digest
  })
}
