// The fresh files, on which duels are played. Tests check every one of them.
import random
import ./dealing { deal }
import ./ministries { Side }
import ./rulebook { Rulebook }

pub const file_count = 200
pub type FileNumber = Int where 1 <= it <= file_count

// The file that someone has asked for, or none if there's no such file.
pub fn parse_number(text: Str) -> FileNumber? { FileNumber.of(try text.trim().to_int()) }

// The side that can force a win. Against an official, that's the player's.
pub fn favorite(number: FileNumber) -> Side {
  if number % 2 == 1 { :ink } else { :keys }
}

pub fn rulebook(number: FileNumber) -> Rulebook { rulebooks[number - 1] }

const rulebooks: List<Rulebook> = seeds.map(dealt_from)

fn dealt_from(seed: Int) -> Rulebook {
  var rng = random.new(seed)
  deal(edit rng)
}

// Each of these is `sifting.next_seed` of the one before it, starting from 0.
const seeds: [Int; file_count] = [
  1481, 1772, 1805, 1916, 3156, 3219, 3253, 4628, 4894, 5256,
  6908, 6924, 7634, 7862, 8103, 8199, 8563, 8909, 9500, 9692,
  10458, 10485, 10565, 10741, 11901, 12376, 12798, 12902, 13084, 13169,
  14509, 14814, 15132, 15138, 15143, 15650, 16675, 16676, 17173, 17468,
  17528, 17548, 17909, 17965, 18526, 18568, 18774, 18942, 19123, 19361,
  20371, 21454, 21683, 21949, 21972, 22275, 22490, 22576, 22594, 22647,
  22710, 22735, 23229, 23340, 23515, 24150, 24480, 24845, 24858, 24972,
  25435, 25871, 26467, 27616, 27622, 27824, 28186, 28252, 28386, 29310,
  29512, 29604, 30224, 30225, 30514, 30869, 31021, 31059, 31411, 31753,
  32310, 32401, 32719, 32962, 33436, 33921, 34401, 34561, 34717, 34996,
  35078, 35105, 35133, 35173, 35603, 35684, 35856, 36693, 38009, 38198,
  38454, 39413, 39422, 39814, 41558, 42097, 42577, 42722, 44024, 44083,
  44379, 44617, 44643, 44768, 44882, 44926, 45824, 45898, 46562, 46616,
  46712, 46781, 47504, 47644, 48518, 48627, 48726, 48756, 49480, 50110,
  51054, 51339, 51740, 52513, 52907, 53093, 53297, 53458, 54152, 54806,
  55700, 56151, 56162, 56295, 56897, 56966, 57303, 57402, 57980, 58855,
  59038, 59477, 60329, 61470, 63033, 63037, 64350, 64449, 64659, 64827,
  65152, 65285, 65530, 65651, 65927, 65962, 66102, 66205, 67661, 67726,
  67893, 67954, 68011, 68510, 68623, 68990, 69086, 69169, 69445, 69533,
  70274, 70380, 71634, 71707, 72023, 72411, 72773, 72800, 72914, 73049,
]

// This completes the words "The undersigned humbly begs". Each time that the subjects come round,
// they meet different requests, so no two files have the same plea.
pub fn plea(number: FileNumber) -> Text {
  (round, subject) = ((number - 1) / subjects.size, (number - 1) % subjects.size)
  requests[(round + subject) % requests.size].replace("_", subjects[subject])
}

const requests: List<Text> = [
  "to have _ formally pardoned",
  "to borrow _ until Thursday",
  "to have _ declared a public monument",
  "to paint _ a more cheerful gray",
  "to be forgiven for what happened to _",
  "to have _ exempted from the Herring Act",
  "to take _ on a short holiday",
  "to be told who is responsible for _",
  "to have _ struck from the census",
  "to inherit _, there being no other takers",
]

const subjects: List<Text> = [
  "a weathercock",
  "the town clock",
  "an elderly tortoise",
  "the spare drawbridge",
  "a secondhand foghorn",
  "the mayor’s hat",
  "an unclaimed piano",
  "the last tram",
  "a retired scarecrow",
  "the municipal ladder",
  "an opinionated parrot",
  "the smaller bandstand",
  "a left-handed teapot",
  "the harbor’s only buoy",
  "an unfinished statue",
  "the night watchman’s stool",
  "a prize marrow",
  "the reserve fire bucket",
  "an overdue atlas",
  "the ministry’s cat",
]
