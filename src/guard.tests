test take_off {
  "Bay"           => Unguarded { name: "Bay", visible: "Bay" }
  "'=A"           => Unguarded { name: "=A", visible: "=A" }
  "'01"           => Unguarded { name: "01", visible: "01" }
  "'Bay"          => Unguarded { name: "'Bay", visible: "Bay" }
  "'"             => Unguarded { name: "'", visible: "" }
  "''-"           => Unguarded { name: "'-", visible: "'-" }
  "'\t'ー"        => Unguarded { name: "'ー", visible: "ー" }
  "\u{200b}Bay\0" => Unguarded { name: "\u{200b}Bay\0", visible: "Bay" }
}

expect take_off("',1").name == ",1" and take_off("',1").safe_name() == "',1"
expect take_off("'=A").safe_name() == "=A"
