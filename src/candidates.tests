fn problem_in(text: Str) -> Problem? {
  _ = parse(text) catch e { return e.problem }
  none
}

test "candidates are read in order, past comments and blank lines" {
  lines = [
    "\u{feff}# The lab",
    "local 1 srflx 203.0.113.7:61000 1694498815 10.0.0.2:5000  # behind the NAT",
    "",
    "\tremote  2 host [2001:DB8:0::1]:6000 2147483647\r",
  ]
  [first, second] = parse(lines.join("\n")) else panic("expected two candidates")

  expect first.side == :local and first.component == 1 and first.kind == :srflx
  expect first.priority == 1_694_498_815
  expect "{first.address} {first.base}" == "203.0.113.7:61000 10.0.0.2:5000"

  expect second.side == :remote and second.component == 2 and second.kind == :host
  expect second.priority == 2_147_483_647
  expect "{second.address}" == "[2001:db8::1]:6000" and second.base == second.address
}

test problem_in {
  "local 1 relay 10.0.0.1:1 1"                   => none
  "local 1 host 10.0.0.1:1"                      => :bad_shape
  "local 1 host 10.0.0.1:1 1 10.0.0.1:1 x"       => :bad_shape
  "left 1 host 10.0.0.1:1 1"                     => :bad_side
  "local 0 host 10.0.0.1:1 1"                    => :bad_component
  "local 1 turn 10.0.0.1:1 1"                    => :bad_kind
  "local 1 host 10.0.0.1 1"                      => :bad_address
  "local 1 host 10.0.0.1:65536 1"                => :bad_address
  "local 1 srflx 10.0.0.1:1 1 lab:1"             => :bad_address
  "local 1 host 10.0.0.1:0 1"                    => :vague_address
  "local 1 host 0.0.0.0:1 1"                     => :vague_address
  "local 1 host [ff02::1]:1 1"                   => :vague_address
  "local 1 host [::]:1 1"                        => :vague_address
  "local 1 host [::ffff:0.0.0.0]:1 1"            => :vague_address
  "local 1 host 224.0.0.0:1 1"                   => :vague_address
  "local 1 host 239.255.255.255:1 1"             => :vague_address
  "local 1 srflx 10.0.0.1:1 1 0.0.0.0:1"         => :vague_address
  "local 1 host 223.255.255.255:1 1"             => none
  "local 1 host 240.0.0.0:1 1"                   => none
  "local 1 host [feff::1]:1 1"                   => none
  "local 1 host [2002::1]:1 1"                   => none
  "local 1 host [2002:e000::1]:1 1"              => none
  "local 1 host 10.0.0.1:1 0"                    => :bad_priority
  "local 1 host 10.0.0.1:1 -1"                   => :bad_priority
  "local 1 host 10.0.0.1:1 2147483648"           => :bad_priority
  "local 1 host 10.0.0.1:1 99999999999999999999" => :bad_priority
}

test "a repeated candidate is refused at its line, however it's spelled" {
  expect parse("local 1 host 10.0.0.1:1 5\n\nlocal 1 srflx [::ffff:10.0.0.1]:1 4") fails BadLine {
    number: 3,
    problem: :repeated,
  }
}

test "another side or component may have the same address" {
  text = "local 1 host 10.0.0.1:1 5\nlocal 2 host 10.0.0.1:1 5\nremote 1 host 10.0.0.1:1 5"
  expect parse(text).size == 3
}
