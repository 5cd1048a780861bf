test is_walked {
  "link", "2026"              => true
  "link", "./2026//north/"    => true
  "link", "."                 => true
  "a/b/link", "../../2026"    => true
  "link", ".."                => false
  "a/b/link", "../../../2026" => false
  "a/link", "other_link/.."   => false
  "link", "/srv/surveys"      => false
  "link", ".attic"            => false
  "link", "2026/.attic/north" => false
}
