// Recognizes the state and ZIP code that end a US address.
import ./words { Word }

const listed = """
  AL Alabama, AK Alaska, AZ Arizona, AR Arkansas, CA California, CO Colorado, CT Connecticut,
  DE Delaware, FL Florida, GA Georgia, HI Hawaii, ID Idaho, IL Illinois, IN Indiana, IA Iowa,
  KS Kansas, KY Kentucky, LA Louisiana, ME Maine, MD Maryland, MA Massachusetts, MI Michigan,
  MN Minnesota, MS Mississippi, MO Missouri, MT Montana, NE Nebraska, NV Nevada, NH New Hampshire,
  NJ New Jersey, NM New Mexico, NY New York, NC North Carolina, ND North Dakota, OH Ohio,
  OK Oklahoma, OR Oregon, PA Pennsylvania, RI Rhode Island, SC South Carolina, SD South Dakota,
  TN Tennessee, TX Texas, UT Utah, VT Vermont, VA Virginia, WA Washington, WV West Virginia,
  WI Wisconsin, WY Wyoming, DC District of Columbia, PR Puerto Rico, VI Virgin Islands, GU Guam,
  AS American Samoa, MP Northern Mariana Islands
  """

// Each state's code, and its name.
const keys: Set<Text> = Set.of(listed.split(',').list().flat_map(state => keys_of(state)))
const max_name_words = 3

fn keys_of(state: Str) -> List<Text> {
  parts = words.split(state)
  [words.key_of(parts[..1]), words.key_of(parts[1..])]
}

fn is_zip(word: Word) -> Bool { word.is_number and word.text.size is 5 | 9 }

// Where the state begins, if a ZIP code follows it.
pub fn find(address: [Word]) -> Size? {
  zip = try address.find_last_where(is_zip)
  for at in max(zip - max_name_words, 0)..zip {
    if keys.has(words.key_of(address[at..zip])) { return at }
  }

  none
}

test "a state counts only before a ZIP code, and by its whole name" {
  expect find(words.split("Salem {each("WV 26426", "West Virginia 26426-1234")}")) == 1
  expect find(words.split(each("12 Oak Ct", "12 County Rd 10400", "10400 Oak St"))) is none
}
