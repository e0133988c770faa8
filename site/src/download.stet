// The files that a baker can take to the workshop.
pub table Format | content_type: Str {
  model          | "model/stl"
  template       | "image/svg+xml"
}

pub data Download { name: Text, bytes: List<u8>, weak_spots: Int }

pub table name_for(format: Format, is_flawed: Bool) -> Str {
  :model    | false => "mooncake-mold.stl"
  :model    | true  => "mooncake-mold-unrepaired.stl"
  :template | false => "mooncake-template.svg"
  :template | true  => "mooncake-template-unrepaired.svg"
}
