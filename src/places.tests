test parent {
  "/a/b" => "/a"
  "/a"   => "/"
  "/"    => "/"
}

test is_within {
  "/a/b", "/a" => true
  "/a", "/a"   => true
  "/ab", "/a"  => false
  "/a", "/"    => true
  "/", "/a"    => false
}

test after_first_climb {
  ".."           => ""
  "../../a"      => "/../a"
  ".//./../a/.." => "/a/.."
  "./"           => none
  "..a"          => none
  "a/../.."      => none
  "/.."          => none
}

test path_between {
  "/a", "/a/b/c"   => "b/c"
  "/a/b", "/a/c/d" => "../c/d"
  "/a/b", "/"      => "../.."
  "/a", "/a"       => "."
}

expect child("/", "a") == "/a"
expect names("//a/./b//").join(" ") == "a . b"
expect lineage("/a/b").join(" ") == "/ /a /a/b"
expect with_folders_above(["/a-z", "/a/c", "/a/b"]).join(" ") == "/ /a /a/b /a/c /a-z"
