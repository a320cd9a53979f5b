// The words that are too common to begin or end a phrase. A circle's habits discount such words in
// any language, but a new circle has no habits yet.

pub fn is_filler(word: Str) -> Bool { fillers.has(word) }

const fillers: Set<Text> = Set.of(filler_list.words().map(word => Text(word)))

const filler_list = """
  's a about after again all also am an and any anyone are aren't as at be because been before being
  but by can can't com could did didn't do does doesn't don't else for from get got had has have he
  her here him his how http https i i'd i'll i'm i've if in into is isn't it its just like me more
  most much my no not now of off oh on only or our out over really she should so some still such
  than that the their them then there these they they're this those to too up us very was wasn't we
  we're we've were what when where which while who why will with won't would www yes you you're
  you've your
  """

expect is_filler("the") and is_filler("your") and not is_filler("eclipse")
