test parent {
  "/a/b" => "/a"
  "/a"   => "/"
  "/"    => "/"
}

test is_within {
  "/a/b", "/a" => true
  "/a", "/a"   => true
  "/ab", "/a"  => false
  "/a", "/"    => true
  "/", "/a"    => false
}

test after_first_climb {
  ".."           => ""
  "../../a"      => "/../a"
  ".//./../a/.." => "/a/.."
  "./"           => none
  "..a"          => none
  "a/../.."      => none
  "/.."          => none
}

test last_names {
  "/k/t/a/b/c", "/k/t", 2 => "b/c"
  "/k/t/a/b/c", "/k/t", 3 => "a/b/c"
  "/k/t/a/b/c", "/k/t", 9 => "t/a/b/c"
  "/k/t/a", "/k/t", 2     => "t/a"
  "/k/t", "/k/t", 2       => "t"
  "/h/j/k", "/h/j/k/t", 2 => none
  "/k/tt/a", "/k/t", 2    => none
  "/t/a/b", "/t", 2       => "a/b"
  "/t/a", "/t", 2         => none
  "/t", "/t", 2           => none
  "/a/b/c", "/", 2        => "b/c"
  "/a/b", "/", 2          => none
  "/", "/", 2             => none
}

test ends_with_names {
  "/k/a/b", "a/b"  => true
  "/a/b", "a/b"    => true
  "/ka/b", "a/b"   => false
  "/k/a/bc", "a/b" => false
}

test path_between {
  "/a", "/a/b/c"   => "b/c"
  "/a/b", "/a/c/d" => "../c/d"
  "/a/b", "/"      => "../.."
  "/a", "/a"       => "."
}

expect child("/", "a") == "/a"
expect names("//a/./b//").join(" ") == "a . b"
expect lineage("/a/b").join(" ") == "/ /a /a/b"
expect with_folders_above(["/a-z", "/a/c", "/a/b"]).join(" ") == "/ /a /a/b /a/c /a-z"
