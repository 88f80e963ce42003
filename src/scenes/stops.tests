// Passes with a stop or a crawl in them. Home is moved to the samples' origin, so that a row of
// cells has its centers right at the stop, 50.25 m north.
import server/scenarios { CommandResult, read_file, run_command }
import ../positions { Position, Report }
import ../samples { FieldEntry, place, rectangle, upload_text }
import ./helpers { headline, home, once, send, undrawn_line, with_field }

type Spot = (F64, F64)

// Spots that go north from one, in equal steps.
fn northward(from: F64, step: F64, count: Size) -> List<Spot> {
  List.filled_by(count, at => (0.0, from + F64(at) * step))
}

// Reads spots that are written as "east,north" in millimeters.
fn recorded(text: Str) -> List<Spot> {
  text.words().map(word => {
    [east, north] = word.split(',').filter_map(it => it.to_float()) else panic("it's a pair")
    (east / 1000.0, north / 1000.0)
  })
}

fn reports(spots: [Spot], width_mm: i32 = 6000, every_ms: Int = 1000) -> List<Report> {
  List.filled_by(spots.size, at => {
    place_now = place(spots[at].0, spots[at].1)
    position = Position { time_ms: at * every_ms, place: place_now, width_mm, sections: "1" }
    Report { machine: "ann", position }
  })
}

// It stands for 20 seconds halfway, while the receiver wobbles 2 cm back and forth.
fn pass_with_stop() -> List<Report> {
  stop = List.filled_by(20, at => (0.0, if at % 2 == 0 { 50.23 } else { 50.27 }))
  reports(northward(0.0, 2.5125, 20) + stop + northward(50.25, 2.4875, 21))
}

fn expect_map(uploads: [List<Report>], hectares: Str, twice_m2: Int, log: Str = "") {
  with_field(FieldEntry { ..home, boundary: rectangle(-20.0, -20.0, 19.99, 119.99) }, () => {
    for at, upload in uploads { send("{at}", upload_text(upload)) }
    expect run_command(once)
      == CommandResult { stdout: headline("{hectares} ha of 0.56 ha", 0, twice_m2), stderr: log }

    saved = read_file("farm/maps/Home.asc") else panic("the run saved it")
    counts = saved.lines()[7..].flat_map(row => row.words().filter_map(it => it.to_int()))
    expect counts.filter(count => count > 1) == List.filled(twice_m2 * 4, 2)
  })
}

test "a stop with the drill down is sown once" with scenarios {
  expect_map([pass_with_stop()], "0.06", 0)
}

test "a wide drill that reports ten times a second is sown once at a stop" with scenarios {
  spots = northward(30.0, 0.25, 72) + recorded(wobbly_stop) + northward(52.0, 0.25, 73)
  expect_map([reports(spots, 12_000, 100)], "0.05", 0)
}

test "creeping is sown once" with scenarios {
  spots = northward(30.0, 0.25, 60) + recorded(wobbly_crawl) + northward(55.0, 0.25, 61)
  expect_map([reports(spots, 6000, 100)], "0.02", 0)
}

test "a stop that's split between uploads, and resent, is sown once" with scenarios {
  pass = pass_with_stop()
  expect_map([copy pass[30..], copy pass[24..36], copy pass[..30], pass], "0.06", 0)
}

test "sowing again after backing up counts twice" with scenarios {
  backing = northward(50.0, 0.0, 3) + northward(50.0, -1.0, 11) + northward(40.0, 0.0, 2)
  var pass = reports(northward(0.0, 2.5, 20) + backing + northward(40.0, 2.5, 25))
  for edit report in pass[20..36] { report.position.sections = "0" }
  expect_map([pass], "0.06", 60)
}

test "a neighbor who crosses a stop makes a second pass, and no more" with scenarios {
  crossing = reports(List.filled_by(9, at => (F64(at) * 2.5 - 10.0, 50.0)))
  expect_map([pass_with_stop(), crossing.map(it => Report { ..it, machine: "bob" })], "0.07", 36)
}

test "a pass with a stop still isn't drawn across a long gap" with scenarios {
  pass = pass_with_stop()
  log = undrawn_line("ann", gaps: 1, jumps: 0)
  expect_map([pass[..4] + pass[14..]], "0.04", 0, log)
}

test "a stop in which the machine falls silent is sown once" with scenarios {
  pass = pass_with_stop()
  expect_map([pass[..22] + pass[34..]], "0.06", 0)
}

const wobbly_stop = """
  7,48015 18,48129 14,48230 -28,48305 27,48418 24,48488 -2,48598 3,48720 -29,48801 -13,48945
  16,49002 18,49103 7,49205 -30,49352 -17,49415 29,49556 -13,49664 2,49749 -18,49867 11,49971
  24,50033 -8,50128 -21,50224 -12,50256 -30,50261 -10,50239 19,50249 -11,50249 12,50223 29,50221
  15,50271 -29,50267 -8,50255 -29,50223 -19,50277 -18,50265 26,50277 -9,50241 1,50267 -23,50265
  18,50272 -28,50277 -25,50240 7,50275 -10,50275 3,50239 -11,50231 -25,50229 11,50280 -20,50223
  29,50252 -6,50234 6,50270 -3,50245 -27,50275 -28,50250 20,50228 14,50277 8,50267 -24,50246
  -21,50271 -12,50247 30,50271 29,50247 -1,50264 -1,50237 -6,50229 -7,50279 28,50258 0,50240
  -25,50236 17,50272 -8,50267 17,50262 10,50266 -8,50262 -13,50249 16,50261 -12,50277 9,50255
  -29,50253 -15,50260 -2,50269 9,50268 -9,50259 14,50270 -9,50271 22,50261 29,50277 1,50252
  -20,50270 26,50249 11,50263 14,50230 17,50255 10,50245 7,50267 8,50263 -28,50230 -4,50259
  -17,50261 8,50222 -2,50234 -27,50228 -11,50231 -18,50222 -2,50243 7,50255 -16,50274 -30,50244
  -13,50245 -23,50270 -8,50222 7,50226 3,50240 5,50278 19,50245 19,50259 -8,50229 6,50254 27,50278
  7,50241 24,50220 -23,50254 7,50228 8,50273 -7,50246 -16,50237 28,50243 28,50275 6,50236 29,50250
  -5,50239 29,50250 -13,50249 -23,50257 -3,50238 17,50270 -29,50252 -14,50276 17,50235 -14,50229
  29,50238 6,50249 9,50256 15,50227 16,50238 2,50240 -12,50252 -2,50242 15,50255 -28,50235 -3,50275
  23,50253 -29,50267 -4,50255 12,50258 -1,50275 -7,50243 21,50232 -12,50270 -26,50270 12,50246
  -13,50267 25,50229 -1,50253 0,50240 -21,50255 19,50224 -16,50269 18,50260 -28,50263 29,50280
  12,50223 21,50233 9,50277 13,50228 -12,50275 -21,50257 -5,50230 7,50223 -23,50243 -26,50223
  4,50265 23,50228 -4,50239 6,50249 26,50242 -27,50262 -21,50258 0,50275 3,50257 -14,50253 -15,50265
  1,50228 -16,50242 14,50231 13,50259 -25,50260 -25,50227 6,50234 23,50249 -11,50268 -28,50264
  -27,50229 27,50261 -17,50227 28,50260 19,50228 7,50241 -16,50240 7,50241 -7,50228 20,50259
  18,50246 21,50251 6,50254 14,50244 -24,50222 -18,50222 23,50249 16,50220 -2,50273 7,50246 -2,50226
  -21,50230 -8,50243 23,50229 -15,50237 -20,50237 -16,50249 -28,50275 -8,50276 11,50260 -2,50277
  -23,50260 -13,50261 14,50230 -18,50221 -16,50225 -6,50278 -8,50239 -2,50237 14,50263 -20,50234
  10,50276 9,50246 29,50220 -26,50267 -5,50223 3,50279 1,50241 -24,50224 24,50250 26,50223 -15,50223
  -6,50224 -15,50244 -12,50223 -28,50278 -19,50251 -6,50252 -25,50239 -23,50253 25,50256 21,50233
  -29,50252 -1,50254 -7,50258 14,50275 -12,50247 20,50233 -23,50239 -25,50266 19,50239 -22,50225
  -15,50225 -4,50255 -15,50224 12,50223 -18,50237 -8,50226 -5,50239 15,50253 24,50259 16,50255
  -3,50269 9,50277 14,50262 -14,50269 -7,50228 -26,50230 -14,50261 -13,50224 16,50253 -28,50223
  -22,50241 22,50277 7,50234 -4,50242 -10,50221 5,50270 14,50226 2,50230 13,50247 26,50268 -23,50239
  25,50248 -4,50246 16,50276 2,50278 6,50226 19,50245 -27,50279 -28,50255 -1,50273 -6,50233
  -13,50232 4,50241 15,50234 -9,50235 29,50270 21,50257 -6,50229 20,50249 -28,50230 -24,50263
  24,50232 18,50239 11,50272 7,50268 -7,50221 1,50255 -19,50243 -11,50222 -11,50243 -1,50262
  -6,50279 19,50275 12,50260 2,50268 -8,50256 11,50251 -13,50225 -25,50241 5,50266 13,50238 26,50236
  13,50224 15,50260 27,50274 11,50270 14,50257 -17,50251 24,50234 28,50253 -6,50220 -7,50231 9,50274
  25,50257 -7,50227 11,50253 13,50242 23,50233 -12,50236 7,50274 -20,50258 16,50233 -26,50254
  20,50273 14,50245 -4,50252 24,50238 -13,50256 28,50231 -28,50227 4,50256 -19,50231 6,50259
  11,50264 -26,50249 20,50277 -11,50271 9,50276 -16,50262 20,50249 -24,50232 -21,50226 -21,50257
  -24,50266 14,50269 18,50263 25,50277 8,50278 -24,50226 -26,50232 -8,50247 11,50265 -25,50244
  3,50242 -23,50256 -8,50261 0,50278 27,50224 16,50263 -12,50227 -1,50241 14,50275 -7,50237 0,50262
  17,50255 -12,50240 21,50251 -27,50245 -16,50260 -26,50236 -24,50249 29,50253 -7,50276 -25,50241
  19,50220 16,50242 -29,50235 -3,50340 1,50418 -17,50570 -3,50637 -25,50723 27,50845 0,50904
  -6,51044 -4,51131 24,51231 8,51292 -29,51433 -5,51536 20,51636 -7,51738 15,51829 -21,51920
  """

const wobbly_crawl = """
  -5,45028 30,45013 -5,45046 -2,45077 10,45097 -20,45148 -26,45173 24,45233 -18,45211 20,45298
  6,45278 -16,45356 26,45332 -19,45386 -14,45436 -8,45467 -21,45482 29,45523 -25,45517 9,45563
  -8,45599 5,45659 -16,45665 -14,45693 14,45699 -1,45763 -30,45797 -5,45811 7,45858 -27,45871
  -28,45894 -9,45902 -12,45958 9,46017 -8,46023 13,46077 27,46110 -12,46091 26,46116 -3,46185
  2,46195 25,46219 3,46281 -22,46282 0,46325 -18,46349 -26,46357 -10,46390 28,46427 -13,46488
  14,46487 20,46539 -7,46569 -15,46577 23,46618 24,46632 -22,46655 14,46715 -29,46714 19,46771
  22,46774 5,46809 13,46869 7,46875 27,46899 -26,46963 -24,46956 -2,47021 23,47055 -26,47081
  21,47079 15,47118 -12,47132 15,47193 24,47220 -21,47235 -14,47309 -18,47288 -9,47317 -4,47380
  9,47383 -22,47432 11,47459 4,47517 -21,47509 0,47555 24,47586 10,47608 17,47663 -12,47649
  -14,47694 23,47719 8,47771 27,47770 16,47813 -24,47861 21,47888 -27,47941 -7,47951 13,47959
  -6,47993 -24,48007 13,48058 22,48067 -12,48104 27,48171 24,48184 -24,48208 -16,48215 4,48261
  -23,48304 26,48360 -2,48340 16,48370 2,48398 29,48456 -4,48470 3,48542 -4,48526 1,48599 -7,48612
  25,48623 19,48665 -22,48667 26,48722 -3,48779 4,48784 -13,48828 -15,48842 15,48880 -22,48886
  12,48948 -24,48994 -22,48974 -25,49021 7,49076 -20,49096 -24,49119 -15,49136 -27,49187 -23,49220
  -10,49240 8,49264 22,49319 -13,49314 23,49332 -5,49379 29,49392 9,49460 14,49445 27,49493 21,49544
  -5,49585 11,49585 14,49625 13,49662 18,49664 0,49685 17,49761 20,49747 2,49804 -23,49817 28,49886
  -16,49915 9,49918 9,49939 -14,49956 9,50020 15,50045 -4,50063 14,50097 6,50151 -3,50176 -26,50181
  20,50204 -27,50226 16,50262 -3,50312 18,50344 1,50347 18,50421 7,50455 7,50478 21,50503 -29,50549
  29,50538 -26,50576 -24,50608 -25,50629 -30,50671 -12,50719 -7,50716 27,50789 11,50779 -6,50823
  -6,50827 -3,50902 12,50938 11,50962 22,51001 18,51001 10,51046 23,51079 -3,51078 -10,51111
  11,51172 -18,51188 20,51208 -24,51253 -8,51255 -13,51277 -21,51332 -24,51337 3,51424 20,51416
  25,51431 -21,51457 -26,51523 15,51545 18,51574 25,51613 2,51617 -4,51663 19,51681 -12,51746
  -26,51759 -17,51797 6,51792 14,51841 -11,51898 17,51896 11,51914 1,51942 8,52022 8,51999 1,52055
  -3,52066 -13,52114 -26,52158 -15,52165 -25,52195 26,52225 -24,52258 27,52273 -9,52310 11,52355
  -24,52409 -10,52429 -3,52470 -26,52461 -13,52493 19,52538 -9,52568 21,52602 -3,52637 7,52652
  -4,52666 -4,52740 -12,52740 6,52783 -19,52805 14,52810 -23,52883 24,52872 -25,52936 -13,52967
  -28,52985 -20,53008 12,53049 21,53099 7,53129 -19,53137 -11,53176 -23,53221 -8,53245 27,53285
  -7,53310 30,53296 15,53362 -3,53365 -20,53403 26,53433 -15,53476 -4,53505 -3,53516 -28,53578
  10,53573 0,53624 0,53673 17,53667 -10,53715 -20,53765 -27,53769 -14,53800 -27,53812 29,53876
  -17,53886 -28,53896 -18,53978 -11,53964 -26,53986 30,54054 25,54089 17,54084 -20,54115 -26,54140
  13,54189 -29,54208 21,54270 14,54293 25,54313 -7,54344 -13,54342 -14,54397 -23,54404 -15,54452
  27,54489 20,54534 6,54539 -6,54569 8,54631 17,54627 -21,54640 5,54683 -30,54718 -16,54742 10,54795
  -13,54834 -18,54875 -23,54885 12,54924 -1,54962 8,54981
  """
