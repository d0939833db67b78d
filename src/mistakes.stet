// The misunderstandings that the drill can recognize. routes.stet says how each one reads a path.

pub table Mistake            | title: Str {
  cancels_parent             | "canceling .. against the name before it"
  target_from_working_folder | "reading a link's target from the working folder"
  target_from_inside_link    | "counting the link itself as a folder to climb out of"
  absolute_as_relative       | "reading an absolute target as a relative one"
  stops_at_link              | "stopping at a link that ends the path"
  follows_one_link           | "following only the first link of a chain"
  file_as_folder             | "letting .. or a final slash follow a file"
}

// What's true instead.
pub fn Mistake.correction(self) -> Str {
  match self {
    :cancels_parent => "Linux first goes where that name leads, and .. climbs from there."
    :target_from_working_folder => "A relative target starts in the folder that holds the link."
    :target_from_inside_link => "A target's first .. already leaves the folder that holds the link."
    :absolute_as_relative => "A target that begins with a slash starts again from the root."
    :stops_at_link => "Opening a path follows a link even if it's the last name."
    :follows_one_link => "A link that leads to another link is followed on to the end."
    :file_as_folder => "Only a folder, or a link to one, can have a slash after it."
  }
}

// What a tree has to have before a question can reveal the mistake.
pub fn Mistake.needs(self) -> Str {
  match self {
    :cancels_parent => "a link to a folder that has a different parent"
    :target_from_working_folder => "a link in a subfolder, to a name beside it"
    :target_from_inside_link => "a link in a subfolder, whose target begins with ../"
    :absolute_as_relative => "a link with an absolute target inside the tree"
    :stops_at_link => "a link to anything inside the tree"
    :follows_one_link => "a link to another link"
    :file_as_folder => "a file"
  }
}
