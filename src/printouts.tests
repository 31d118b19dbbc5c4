// Parts of the practice list, which many tests expect.

pub const title = "Words I fought with\n===================\n\n"

pub const nothing_to_practice =
  "{title}No word put up a fight this time, so there's nothing to practice.\n"

pub const preamble =
  "{title}Finished writing hides the work that went into it. Here's some of yours.\n\n"

pub const practicing = "{preamble}Worth a little practice\n-----------------------\n"

pub const friend_to_practice = practicing + """
  ie and ei
    friend          fr[ie]nd            2 tries
    Tip: It's often ie, and often ei after c.

  """

pub const setting_aside = preamble + """
  Words you set aside
  -------------------
  You reached for these, and they're still yours to use.

  """

pub const second_look = """
  Worth a second look
  -------------------
  These are in your writing, but not in your word list.
  """
