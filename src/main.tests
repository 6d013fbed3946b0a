// These tests run the real main on a simulated machine.
import random
import server/scenarios { CommandResult, run_command, start_command, write_file }
import ./reader

fn with_tool(scene: fn()) {
  scenarios.run(main, autostart: false, files: [("yard", "bing 2\nrainier 5\nlapins 9\n")], scene)
}

fn printed(exit_code: u8, lines: Str) -> CommandResult {
  CommandResult { exit_code, stdout: "{lines}\n" }
}

test "plan prints the rotation and its spare slots" with scenarios {
  with_tool(() => {
    expect run_command("plan yard") == printed(0, """
      slot 0: 3 tasks admitted, by rounding gaps down to 2, 4, 8, ...
        rotation from slot 0: 1 of every 8 slots spare
        order: lapins bing rainier bing - bing rainier bing
        task     gap  every  from slots
        bing       2      2  1
        rainier    5      4  2
        lapins     9      8  0
        -                 8  4
      """)
  })
}

test "an awkward set is searched" with scenarios {
  with_tool(() => {
    expect run_command("plan", input: "a 3\nb 4\nc 5\nd 8\n") == printed(0, """
      slot 0: 4 tasks admitted, by search
        rotation from slot 0: 0 of every 8 slots spare
        order: a b c a d b a c
        task  gap  every  from slots
        a       3      8  0 3 6
        b       4      8  1 5
        c       5      8  2 7
        d       8      8  4
      """)
  })
}

test "a long rotation is given by its table alone" with scenarios {
  with_tool(() => {
    expect run_command("plan -", input: "a 1000000\nb 2000001\n") == printed(0, """
      slot 0: 2 tasks admitted, by rounding gaps down to 1000000, 2000000, 4000000, ...
        rotation from slot 0: 1999997 of every 2000000 slots spare
        task      gap    every  from slots
        a     1000000  1000000  1
        b     2000001  2000000  0
        -              1000000  2-999999
        -              2000000  1000000
      """)
  })
}

test "each refusal has its reason and its exit code" with scenarios {
  with_tool(() => {
    expect run_command("plan", input: "a 2\nb 3\nc 5\n") == printed(
      1,
      "slot 0: 3 tasks refused, impossible: the set needs more than all the slots (about 103.3%)",
    )
    expect run_command("plan", input: "a 2\nb 3\nc 100\nd 200\n")
      == printed(1, "slot 0: 4 tasks refused, impossible: no rotation can serve gaps of 2, 3, 100")
    expect run_command("plan --effort 10", input: "a 3\nb 4\nc 5\nd 8\n") == printed(
      3,
      "slot 0: 4 tasks refused, undecided: rounding found no plan, and the search ran out of effort",
    )
  })
}

test "bad input exits with 2, and prints no plan" with scenarios {
  with_tool(() => {
    expect run_command("plan", input: "a 2\na 3\n")
      == CommandResult { exit_code: 2, stderr: "pinwheel: line 2: this name is already listed\n" }
    expect run_command("plan x")
      == CommandResult { exit_code: 2, stderr: "pinwheel: \"x\": no such file or folder\n" }
    expect run_command("plan yard --effort=-1").exit_code == 2
    expect run_command("--help").stdout.contains("usage")
  })
}

test "a byte-order mark where two files were joined isn't part of a name" with scenarios {
  with_tool(() => {
    input = "a 4\n\u{feff}b 4\n\u{feff}# the second file\n\u{feff}at 1 leave a\n"
    expect run_command("run --slots 6", input: input) == dispatched("a b - - - b")
    expect run_command("plan", input: "a 4\n\u{feff}a 4\nat 1 leave a\n")
      == CommandResult { exit_code: 2, stderr: "pinwheel: line 2: this name is already listed\n" }
  })
}

test "a name with an invisible character is an input error" with scenarios {
  with_tool(() => {
    stderr = "pinwheel: line 2: a name can't have an invisible character or a no-break space\n"
    expect run_command("plan", input: "a 4\na\u{200b} 4\nat 1 leave a\n")
      == CommandResult { exit_code: 2, stderr }
  })
}

test "the error for a line of no known form lists every form" with scenarios {
  with_tool(() => {
    stderr =
      "pinwheel: line 2: expected NAME GAP, or at SLOT arrive NAME GAP, or at SLOT leave NAME, "
        + "or at SLOT gap NAME GAP, or at SLOT break FIRST LAST, or at SLOT cancel FIRST LAST\n"
    expect run_command("plan", input: "a 4\nat 1 pause a\n")
      == CommandResult { exit_code: 2, stderr }
  })
}

test "run prints the visit in each slot" with scenarios {
  with_tool(() => {
    expect run_command("run yard --slots 10") == printed(
      0,
      "0 lapins\n1 bing\n2 rainier\n3 bing\n4 -\n5 bing\n6 rainier\n7 bing\n8 lapins\n9 bing",
    )
    expect run_command("run yard --slots 0") == CommandResult {}
    expect run_command("run --slots 2", input: "") == printed(0, "0 -\n1 -")
  })
}

test "run dispatches nothing for a set that's refused" with scenarios {
  with_tool(() => {
    stderr =
      "slot 0: 2 tasks refused, impossible: the set needs more than all the slots (about 150.0%)\n"
    expect run_command("run --slots 5", input: "a 1\nb 2") == CommandResult { exit_code: 1, stderr }
  })
}

test "a reader that goes away ends the tool with 141" with scenarios {
  with_tool(() => {
    process = start_command("run yard --slots 1000000000000")
    process.close_output()
    expect process.wait_for_exit(1m) == 141
  })
}

const sample_yard: [u8] = embed "../yard.txt"

test "plan reports each arrival and departure" with scenarios {
  with_tool(() => {
    write_file("sample", sample_yard)
    expect run_command("plan sample") == printed(1, """
        slot 0: 3 tasks admitted, by rounding gaps down to 3, 6, 12, ...
          rotation from slot 0: 1 of every 6 slots spare
          order: lapins bing rainier - bing rainier
          task     gap  every  from slots
          bing       3      3  1
          rainier    4      3  2
          lapins     9      6  0
          -                 6  3
        slot 5: skeena (gap 12) admitted, in spare slots: every 12 from slot 9
        slot 6: chelan (gap 3) refused, impossible: the set needs more than all the slots (about 111.1%)
        slot 10: skeena left, which makes 1 of every 6 slots spare
        slot 11: santina (gap 5) admitted, by search
          lead-in from slot 11: lapins rainier
          rotation from slot 13: 0 of every 8 slots spare
          order: bing santina rainier bing santina bing rainier lapins
          task     gap  every  from slots
          bing       3      8  13 16 18
          rainier    4      8  15 19
          lapins     9      8  20
          santina    5      8  14 17
        slot 30: bing left, which makes 3 of every 8 slots spare
        in the end: 3 tasks
          rotation from slot 30: 3 of every 8 slots spare
          order: santina rainier - santina - rainier lapins -
          task     gap  every  from slots
          rainier    4      8  31 35
          lapins     9      8  36
          santina    5      8  30 33
          -                 8  32 34 37
        """)
  })
}

test "a name can't arrive twice, and can come back after a refusal or a departure" with scenarios {
  with_tool(() => {
    input = "a 1\nat 1 arrive a 2\nat 2 arrive b 2\nat 3 leave b\nat 4 leave a\nat 4 arrive b 2"
    expect run_command("plan", input: input).stdout.lines()[5..10] == [
      "slot 1: a (gap 2) refused, since it's already in the yard",
      "slot 2: b (gap 2) refused, impossible: the set needs more than all the slots (about 150.0%)",
      "slot 3: b wasn't in the yard, so nothing changes",
      "slot 4: a left, which makes 1 of every 1 slots spare",
      "slot 4: b (gap 2) admitted, in spare slots: every 2 from slot 4",
    ]

    result = run_command("run --slots 6", input: input)
    expect result.stdout == "0 a\n1 a\n2 a\n3 a\n4 b\n5 -\n"
    expect result.exit_code == 1 and result.stderr.lines().size == 2
  })
}

test "a definite refusal decides the exit code, and run ignores events after its last slot"
    with scenarios {
  with_tool(() => {
    input = "a 2\nb 3\nat 5 arrive c 9\nat 6 arrive c 2\nat 7 arrive c 9"
    codes = [5, 6, 7, 8].map(
      slots => run_command("run --effort 0 --slots {slots}", input: input).exit_code
    )
    expect codes == [0, 3, 1, 1]
  })
}

test "the largest gaps and slots are planned without counting up to them" with scenarios {
  with_tool(() => {
    last = task.max_number
    input = "a {last}\nb 3\nat {last} arrive c {last}\nat {last} arrive d 2\nat {last} leave b"
    result = run_command("plan --effort 1000", input: input)
    expect result.stderr == "" and result.stdout.contains("in the end: 2 tasks")
  })
}

// These gaps are too tight for rounding, and the search finds them a rotation of 216 slots.
fn crowded_yard() -> Text {
  gaps = [10, 11, 12, 15, 16, 17, 18, 18, 20, 20, 22, 39, 41, 42, 51, 53, 53, 63, 66, 73]
  List.filled_by(gaps.size, at => "c{at + 1} {gaps[at]}\n").join("")
}

test "a container is swapped for another like it" with scenarios {
  with_tool(() => {
    input = crowded_yard() + "at 225 leave c20\nat 225 arrive new 73\n"
    expect run_command("plan", input: input) == printed(0, """
      slot 0: 20 tasks admitted, by search
        rotation from slot 0: 0 of every 216 slots spare
        task  gap  every  from slots
        c1     10    216  4 12 22 32 42 52 62 72 80 90 100 110 120 130 140 150 160 170 180 190 200 210
        c2     11    216  3 13 24 35 46 57 68 77 88 99 109 119 129 139 149 159 169 179 189 199 209
        c3     12    216  2 14 26 38 50 61 73 81 93 105 117 128 138 148 158 168 178 188 198 208
        c4     15    216  10 25 40 55 70 78 92 107 122 137 152 167 182 197 212
        c5     16    216  7 23 39 54 69 85 101 116 132 147 163 177 193 207
        c6     17    216  6 21 37 53 67 79 96 113 127 144 161 176 192 206
        c7     18    216  5 20 36 51 66 84 102 118 136 154 172 187 204
        c8     18    216  1 19 34 49 65 76 94 112 126 143 157 175 191 205
        c9     20    216  17 31 47 63 75 95 115 135 155 174 194 214
        c10    20    216  0 18 33 48 64 83 103 123 142 162 181 201
        c11    22    216  9 30 45 60 82 104 125 146 166 186 203
        c12    39    216  29 59 98 134 173 211
        c13    41    216  16 56 97 133 171 202
        c14    42    216  15 44 86 114 153 195
        c15    51    216  43 91 131 165 215
        c16    53    216  41 89 124 164 213
        c17    53    216  8 58 106 141 183
        c18    63    216  28 87 121 156 196
        c19    66    216  11 71 108 145 184
        c20    73    216  27 74 111 151 185
      slot 225: c20 left, which makes 5 of every 216 slots spare
      slot 225: new (gap 73) admitted, in spare slots: every 216 from slots 243 290 327 367 401
      in the end: 20 tasks
        rotation from slot 225: 0 of every 216 slots spare
        task  gap  every  from slots
        c1     10    216  228 238 248 258 268 278 288 296 306 316 326 336 346 356 366 376 386 396 406 416 426 436
        c2     11    216  229 240 251 262 273 284 293 304 315 325 335 345 355 365 375 385 395 405 415 425 435
        c3     12    216  230 242 254 266 277 289 297 309 321 333 344 354 364 374 384 394 404 414 424 434
        c4     15    216  226 241 256 271 286 294 308 323 338 353 368 383 398 413 428
        c5     16    216  239 255 270 285 301 317 332 348 363 379 393 409 423 439
        c6     17    216  237 253 269 283 295 312 329 343 360 377 392 408 422 438
        c7     18    216  236 252 267 282 300 318 334 352 370 388 403 420 437
        c8     18    216  235 250 265 281 292 310 328 342 359 373 391 407 421 433
        c9     20    216  233 247 263 279 291 311 331 351 371 390 410 430
        c10    20    216  234 249 264 280 299 319 339 358 378 397 417 432
        c11    22    216  225 246 261 276 298 320 341 362 382 402 419
        c12    39    216  245 275 314 350 389 427
        c13    41    216  232 272 313 349 387 418
        c14    42    216  231 260 302 330 369 411
        c15    51    216  259 307 347 381 431
        c16    53    216  257 305 340 380 429
        c17    53    216  274 322 357 399 440
        c18    63    216  244 303 337 372 412
        c19    66    216  227 287 324 361 400
        new    73    216  243 290 327 367 401
      """)
  })
}

const two_of_five_leave = "a 5\nb 5\nc 5\nd 5\ne 5\nat 5 leave b\nat 5 leave d\nat 5 arrive f 3\n"

test "spare slots are put together, whatever the effort" with scenarios {
  with_tool(() => {
    expect run_command("plan --effort 0", input: two_of_five_leave) == printed(0, """
      slot 0: 5 tasks admitted, by rounding gaps down to 5, 10, 20, ...
        rotation from slot 0: 0 of every 5 slots spare
        order: a b c d e
        task  gap  every  from slots
        a       5      5  0
        b       5      5  1
        c       5      5  2
        d       5      5  3
        e       5      5  4
      slot 5: b left, which makes 1 of every 5 slots spare
      slot 5: d left, which makes 2 of every 5 slots spare
      slot 5: f (gap 3) admitted, in spare slots: every 5 from slots 6 8
      in the end: 4 tasks
        rotation from slot 5: 0 of every 5 slots spare
        order: a f c f e
        task  gap  every  from slots
        a       5      5  5
        c       5      5  7
        e       5      5  9
        f       3      5  6 8
      """)
  })
}

test "the search comes before putting spare slots together" with scenarios {
  with_tool(() => {
    expect run_command("plan", input: two_of_five_leave) == printed(0, """
      slot 0: 5 tasks admitted, by rounding gaps down to 5, 10, 20, ...
        rotation from slot 0: 0 of every 5 slots spare
        order: a b c d e
        task  gap  every  from slots
        a       5      5  0
        b       5      5  1
        c       5      5  2
        d       5      5  3
        e       5      5  4
      slot 5: b left, which makes 1 of every 5 slots spare
      slot 5: d left, which makes 2 of every 5 slots spare
      slot 5: f (gap 3) admitted, by search
        lead-in from slot 5: a
        rotation from slot 6: 0 of every 5 slots spare
        order: c f e a f
        task  gap  every  from slots
        a       5      5  9
        c       5      5  6
        e       5      5  8
        f       3      5  7 10
      """)
  })
}

test "a container in several spare slots is visited, and leaves, like any other" with scenarios {
  with_tool(() => {
    input = two_of_five_leave + "at 12 leave f\n"
    expect run_command("run --slots 20 --effort 0", input: input) == printed(0, """
      0 a
      1 b
      2 c
      3 d
      4 e
      5 a
      6 f
      7 c
      8 f
      9 e
      10 a
      11 f
      12 c
      13 -
      14 e
      15 a
      16 -
      17 c
      18 -
      19 e
      """)
  })
}

test "an arrival stays undecided if the spare slots won't do" with scenarios {
  with_tool(() => {
    input = "a 5\nb 5\nc 5\nd 5\ne 5\nat 5 leave b\nat 5 leave c\nat 5 arrive f 3\n"
    expect run_command("plan --effort 0", input: input) == printed(3, """
      slot 0: 5 tasks admitted, by rounding gaps down to 5, 10, 20, ...
        rotation from slot 0: 0 of every 5 slots spare
        order: a b c d e
        task  gap  every  from slots
        a       5      5  0
        b       5      5  1
        c       5      5  2
        d       5      5  3
        e       5      5  4
      slot 5: b left, which makes 1 of every 5 slots spare
      slot 5: c left, which makes 2 of every 5 slots spare
      slot 5: f (gap 3) refused, undecided: rounding found no plan, and the search ran out of effort
      in the end: 3 tasks
        rotation from slot 5: 2 of every 5 slots spare
        order: a - - d e
        task  gap  every  from slots
        a       5      5  5
        d       5      5  8
        e       5      5  9
        -              5  6-7
      """)
  })
}

test "the spare slots that an arrival can do without are left for the next" with scenarios {
  with_tool(() => {
    input = "a 7\nb 7\nc 7\nd 7\ne 7\nf 7\ng 7\n"
      + "at 7 leave d\nat 7 leave e\nat 7 leave g\nat 7 arrive x 4\nat 8 arrive y 7\n"
    expect run_command("plan --effort 0", input: input) == printed(0, """
      slot 0: 7 tasks admitted, by rounding gaps down to 7, 14, 28, ...
        rotation from slot 0: 0 of every 7 slots spare
        order: a b c d e f g
        task  gap  every  from slots
        a       7      7  0
        b       7      7  1
        c       7      7  2
        d       7      7  3
        e       7      7  4
        f       7      7  5
        g       7      7  6
      slot 7: d left, which makes 1 of every 7 slots spare
      slot 7: e left, which makes 2 of every 7 slots spare
      slot 7: g left, which makes 3 of every 7 slots spare
      slot 7: x (gap 4) admitted, in spare slots: every 7 from slots 10 13
      slot 8: y (gap 7) admitted, in spare slots: every 7 from slot 11
      in the end: 6 tasks
        rotation from slot 8: 0 of every 7 slots spare
        order: b c x y f x a
        task  gap  every  from slots
        a       7      7  14
        b       7      7  8
        c       7      7  9
        f       7      7  12
        x       4      7  10 13
        y       7      7  11
      """)
  })
}

test "an arrival can take a lead-in's spare slots" with scenarios {
  with_tool(() => {
    input = "a 4\nb 10\nc 3\nd 8\nat 5 arrive f 11\nat 5 leave b\nat 5 arrive g 10\n"
    expect run_command("plan --effort 100", input: input) == printed(0, """
      slot 0: 4 tasks admitted, by rounding gaps down to 3, 6, 12, ...
        rotation from slot 0: 0 of every 6 slots spare
        order: b a c d a c
        task  gap  every  from slots
        a       4      3  1
        b      10      6  0
        c       3      3  2
        d       8      6  3
      slot 5: f (gap 11) admitted, by search
        lead-in from slot 5: c b a
        rotation from slot 8: 0 of every 8 slots spare
        order: c d a c f c a b
        task  gap  every  from slots
        a       4      8  10 14
        b      10      8  15
        c       3      8  8 11 13
        d       8      8  9
        f      11      8  12
      slot 5: b left, which makes 1 of every 8 slots spare
      slot 5: g (gap 10) admitted, in spare slots: once in 6, then every 8 from slot 15
      in the end: 5 tasks
        lead-in from slot 5: c g a
        rotation from slot 8: 0 of every 8 slots spare
        order: c d a c f c a g
        task  gap  every  from slots
        a       4      8  10 14
        c       3      8  8 11 13
        d       8      8  9
        f      11      8  12
        g      10      8  15
      """)
  })
}

test "a swap is admitted however long the rotation is" with scenarios {
  with_tool(() => {
    input = two_of_five_leave
      + "at 5 leave e\nat 5 arrive slow 100000000\nat 6 leave f\nat 9 arrive g 3\n"
    result = run_command("plan --effort 0", input: input)
    expect result.stdout.lines().filter(line => line.starts_with("slot")).last_items(2) == [
      "slot 6: f left, which makes 50331647 of every 83886080 slots spare",
      "slot 9: g (gap 3) admitted, in spare slots: every 5 from slots 11 13",
    ]
    expect result.exit_code == 0
  })
}

test "a break in spare slots moves nobody, and lengthens the lead-in to its end" with scenarios {
  with_tool(() => {
    input = "a 4\nb 4\nat 1 break 6 7\n"
    expect run_command("plan", input: input) == printed(0, """
      slot 0: 2 tasks admitted, by rounding gaps down to 4, 8, 16, ...
        rotation from slot 0: 2 of every 4 slots spare
        order: a b - -
        task  gap  every  from slots
        a       4      4  0
        b       4      4  1
        -              4  2-3
      slot 1: break 6-7 granted, in spare slots
      in the end: 2 tasks
        lead-in from slot 1: b - - a b #break #break
        rotation from slot 8: 2 of every 4 slots spare
        order: a b - -
        task  gap  every  from slots
        a       4      4  8
        b       4      4  9
        -              4  10-11
      """)
  })
}

test "run shows a break, and the visits that were moved for it" with scenarios {
  with_tool(() => {
    input = "a 3\nb 3\nat 2 break 3 3\n"
    expect run_command("run --slots 6", input: input)
      == printed(0, "0 a\n1 b\n2 a\n3 #break\n4 b\n5 a")
  })
}

test "a break is refused if it's impossible from this slot, or as long as a gap" with scenarios {
  with_tool(() => {
    input = "a 3\nb 3\nat 3 break 3 3\nat 4 break 10 12\n"
    expect run_command("plan", input: input) == printed(1, """
      slot 0: 2 tasks admitted, by rounding gaps down to 3, 6, 12, ...
        rotation from slot 0: 1 of every 3 slots spare
        order: a b -
        task  gap  every  from slots
        a       3      3  0
        b       3      3  1
        -              3  2
      slot 3: break 3-3 refused, impossible: starting from this slot, every order of visits leaves a task waiting too long
      slot 4: break 10-12 refused, impossible: a gap of 3 can't span the break in slots 10-12
      """)
  })
}

test "breaks that touch or overlap count as one, for a break and for a newcomer" with scenarios {
  with_tool(() => {
    input = "a 4\nat 1 break 5 6\nat 1 break 6 7\nat 1 break 8 8\nat 1 arrive x 3\n"
    expect run_command("plan", input: input) == printed(1, """
      slot 0: 1 task admitted, by rounding gaps down to 4, 8, 16, ...
        rotation from slot 0: 3 of every 4 slots spare
        order: a - - -
        task  gap  every  from slots
        a       4      4  0
        -              4  1-3
      slot 1: break 5-6 granted, in spare slots
      slot 1: break 6-7 granted, in spare slots
      slot 1: break 8-8 refused, impossible: a gap of 4 can't span the break in slots 5-8
      slot 1: x (gap 3) refused, impossible: a gap of 3 can't span the break in slots 5-7
      in the end: 1 task
        lead-in from slot 1: - - - a #break #break #break
        rotation from slot 8: 3 of every 4 slots spare
        order: a - - -
        task  gap  every  from slots
        a       4      4  8
        -              4  9-11
      """)
  })
}

test "with a break ahead, a newcomer takes spare slots before any replanning" with scenarios {
  with_tool(() => {
    input = "a 4\nb 4\nat 1 break 6 6\nat 2 arrive x 4\n"
    expect run_command("plan", input: input) == printed(0, """
      slot 0: 2 tasks admitted, by rounding gaps down to 4, 8, 16, ...
        rotation from slot 0: 2 of every 4 slots spare
        order: a b - -
        task  gap  every  from slots
        a       4      4  0
        b       4      4  1
        -              4  2-3
      slot 1: break 6-6 granted, in spare slots
      slot 2: x (gap 4) admitted, in spare slots: once in 3, then every 4 from slot 7
      in the end: 3 tasks
        lead-in from slot 2: - x a b #break
        rotation from slot 7: 1 of every 4 slots spare
        order: x a b -
        task  gap  every  from slots
        a       4      4  8
        b       4      4  9
        x       4      4  7
        -              4  10
      """)
  })
}

test "a departure leaves a break standing, and cancelling doesn't shorten the lead-in"
    with scenarios {
  with_tool(() => {
    input = "a 4\nb 4\nat 1 break 6 7\nat 2 leave b\nat 3 cancel 7 9\nat 3 cancel 7 9\n"
    expect run_command("plan", input: input) == printed(0, """
      slot 0: 2 tasks admitted, by rounding gaps down to 4, 8, 16, ...
        rotation from slot 0: 2 of every 4 slots spare
        order: a b - -
        task  gap  every  from slots
        a       4      4  0
        b       4      4  1
        -              4  2-3
      slot 1: break 6-7 granted, in spare slots
      slot 2: b left, which makes 3 of every 4 slots spare
      slot 3: break 7-9 cancelled
      slot 3: no break in 7-9, so nothing changes
      in the end: 1 task
        lead-in from slot 3: - a - #break -
        rotation from slot 8: 3 of every 4 slots spare
        order: a - - -
        task  gap  every  from slots
        a       4      4  8
        -              4  9-11
      """)
  })
}

test "a newcomer can't have a break's slot" with scenarios {
  with_tool(() => {
    input = "a 2\nat 0 break 3 3\nat 2 arrive x 3\n"
    result = run_command("run --slots 6", input: input)
    expect result.exit_code == 1 and result.stdout == "0 a\n1 -\n2 a\n3 #break\n4 a\n5 -\n"
    expect result.stderr.contains("impossible")
  })
}

test "a break can't end more than 20,000 slots ahead" with scenarios {
  with_tool(() => {
    input = "a 4\nat 5 break 20005 20005\nat 5 break 20005 20006\n"
    result = run_command("plan", input: input)
    expect result.exit_code == 2 and result.stdout == ""
    expect result.stderr.contains("line 3")
  })
}

test "a refused break counts as a refused arrival does, and a cancellation doesn't count"
    with scenarios {
  with_tool(() => {
    input = "a 3\nb 3\nat 1 cancel 1 9\nat 2 break 9 10\nat 3 break 3 5\n"
    results = [2, 3, 4].map(slots => run_command("run --effort 0 --slots {slots}", input: input))
    expect results.map(result => result.exit_code) == [0, 3, 1]
    expect results[2].stderr.lines() == [
      "slot 2: break 9-10 refused, undecided: rounding found no plan, and the search ran out of effort",
      "slot 3: break 3-5 refused, impossible: a gap of 3 can't span the break in slots 3-5",
    ]
  })
}

test "a break that ends in the last slot with a number is granted, in either way" with scenarios {
  with_tool(() => {
    last = task.max_number
    (gap, how) = each((2, "in spare slots"), (3, "in a new plan"))
    result = run_command("plan", input: "a {gap}\nat {last - 5} break {last} {last}\n")
    expect result.exit_code == 0 and result.stdout.contains("{last}-{last} granted, {how}\n")
    expect result.stdout.contains("#break\n  rotation from slot {last + 1}:")
  })
}

// What `run` prints for these visits, from slot 0 on.
fn dispatched(visits: Str) -> CommandResult {
  names = visits.words().list()
  printed(0, List.filled_by(names.size, slot => "{slot} {names[slot]}").join("\n"))
}

test "a container isn't checked in every slot because lunch is booked" with scenarios {
  with_tool(() => {
    input = "at 0 break 240 269\nat 5 arrive a 120\n"
    expect run_command("plan", input: input).stdout.lines()[6]
      == "slot 5: a (gap 120) admitted, in spare slots: once in 124 239, then every 64 from slot 270"

    var visits = List<Text>.filled(400, "-")
    visits[240..=269].fill("#break")
    for slot in [124, 239, 270, 334, 398] { visits[slot] = "a" }
    expect run_command("run --slots 400", input: input) == dispatched(visits.join(" "))
  })
}

test "a newcomer skips passes of a short rotation, which grows" with scenarios {
  with_tool(() => {
    input = "at 0 break 10 12\nat 0 arrive a 5\n"
    expect run_command("plan", input: input) == printed(0, """
      slot 0: 0 tasks admitted, by rounding gaps down to 1, 2, 4, ...
        rotation from slot 0: 1 of every 1 slots spare
        order: -
        task  gap  every  from slots
        -              1  0
      slot 0: break 10-12 granted, in spare slots
      slot 0: a (gap 5) admitted, in spare slots: once in 4 9, then every 4 from slot 13
      in the end: 1 task
        lead-in from slot 0: - - - - a - - - - a #break #break #break
        rotation from slot 13: 3 of every 4 slots spare
        order: a - - -
        task  gap  every  from slots
        a       5      4  13
        -              2  14
        -              4  15
      """)
  })
}

test "the slots that a newcomer skips are there for the next" with scenarios {
  with_tool(() => {
    input = "a 2\nat 0 break 5 5\nat 0 arrive b 4\nat 6 arrive c 4\n"
    expect run_command("plan", input: input) == printed(0, """
      slot 0: 1 task admitted, by rounding gaps down to 2, 4, 8, ...
        rotation from slot 0: 1 of every 2 slots spare
        order: a -
        task  gap  every  from slots
        a       2      2  0
        -              2  1
      slot 0: break 5-5 granted, in spare slots
      slot 0: b (gap 4) admitted, in spare slots: once in 3, then every 4 from slot 7
      slot 6: c (gap 4) admitted, in spare slots: every 4 from slot 9
      in the end: 3 tasks
        rotation from slot 6: 0 of every 4 slots spare
        order: a b a c
        task  gap  every  from slots
        a       2      2  6
        b       4      4  7
        c       4      4  9
      """)
  })
}

test "a newcomer skips no pass if its gap is shorter than two passes" with scenarios {
  with_tool(() => {
    input = "a 4\nat 0 break 9 11\nat 0 arrive b 7\n"
    expect run_command("plan", input: input) == printed(0, """
      slot 0: 1 task admitted, by rounding gaps down to 4, 8, 16, ...
        rotation from slot 0: 3 of every 4 slots spare
        order: a - - -
        task  gap  every  from slots
        a       4      4  0
        -              4  1-3
      slot 0: break 9-11 granted, in spare slots
      slot 0: b (gap 7) admitted, in spare slots: once in 6 7, then every 4 from slot 14
      in the end: 2 tasks
        lead-in from slot 0: a - - - a - b b a #break #break #break
        rotation from slot 12: 2 of every 4 slots spare
        order: a - b -
        task  gap  every  from slots
        a       4      4  12
        b       7      4  14
        -              4  13 15
      """)
  })
}

test "a newcomer skips every other pass if its gap is just two passes" with scenarios {
  with_tool(() => {
    input = "a 4\nat 0 break 9 11\nat 0 arrive b 8\n"
    expect run_command("plan", input: input) == printed(0, """
      slot 0: 1 task admitted, by rounding gaps down to 4, 8, 16, ...
        rotation from slot 0: 3 of every 4 slots spare
        order: a - - -
        task  gap  every  from slots
        a       4      4  0
        -              4  1-3
      slot 0: break 9-11 granted, in spare slots
      slot 0: b (gap 8) admitted, in spare slots: once in 7, then every 8 from slot 15
      in the end: 2 tasks
        lead-in from slot 0: a - - - a - - b a #break #break #break
        rotation from slot 12: 5 of every 8 slots spare
        order: a - - b a - - -
        task  gap  every  from slots
        a       4      4  12
        b       8      8  15
        -              4  13-14
        -              8  19
      """)
  })
}

test "a newcomer skips passes in the slots of a container that has left" with scenarios {
  with_tool(() => {
    input = "a 3\nb 3\nat 0 break 14 14\nat 1 leave b\nat 1 arrive c 12\n"
    expect run_command("run --slots 42", input: input) == dispatched(
      "a - - a - - a - - a c - a - #break a c - a - - a - - a - - a c - a - - a - - a - - a c -"
    )
  })
}

test "a newcomer that skips passes keeps its slots after a cancellation, until it leaves"
    with scenarios {
  with_tool(() => {
    input = "a 2\nat 0 break 9 9\nat 0 arrive b 8\nat 1 cancel 9 9\nat 20 leave b\n"
    expect run_command("run --slots 30", input: input)
      == dispatched("a - a - a - a b a - a b a - a - a - a b a - a - a - a - a -")
  })
}

test "a container keeps the slots that serve its new gap, shorter or longer" with scenarios {
  with_tool(() => {
    input = "a 2\nb 7\nat 1 gap b 4\nat 3 gap b 9\n"
    expect run_command("plan", input: input) == printed(0, """
      slot 0: 2 tasks admitted, by rounding gaps down to 2, 4, 8, ...
        rotation from slot 0: 1 of every 4 slots spare
        order: b a - a
        task  gap  every  from slots
        a       2      2  1
        b       7      4  0
        -              4  2
      slot 1: b (gap 4) changed, in the same slots
      slot 3: b (gap 9) changed, in the same slots
      in the end: 2 tasks
        rotation from slot 3: 1 of every 4 slots spare
        order: a b a -
        task  gap  every  from slots
        a       2      2  3
        b       9      4  4
        -              4  6
      """)
  })
}

test "a container whose slots won't do for its new gap takes spare ones" with scenarios {
  with_tool(() => {
    input = "a 4\nb 8\nat 1 gap b 4\n"
    expect run_command("plan", input: input) == printed(0, """
      slot 0: 2 tasks admitted, by rounding gaps down to 4, 8, 16, ...
        rotation from slot 0: 5 of every 8 slots spare
        order: b a - - - a - -
        task  gap  every  from slots
        a       4      4  1
        b       8      8  0
        -              4  2-3
        -              8  4
      slot 1: b (gap 4) changed, in spare slots: every 4 from slot 4
      in the end: 2 tasks
        rotation from slot 1: 2 of every 4 slots spare
        order: a - - b
        task  gap  every  from slots
        a       4      4  1
        b       4      4  4
        -              4  2-3
      """)
  })
}

test "a changed gap that no spare slots suit is planned with the rest, last in the table"
    with scenarios {
  with_tool(() => {
    input = "a 6\nb 5\nat 0 gap a 2\n"
    expect run_command("plan", input: input) == printed(0, """
      slot 0: 2 tasks admitted, by rounding gaps down to 5, 10, 20, ...
        rotation from slot 0: 3 of every 5 slots spare
        order: a b - - -
        task  gap  every  from slots
        a       6      5  0
        b       5      5  1
        -              5  2-4
      slot 0: a (gap 2) changed, by rounding gaps down to 2, 4, 8, ...
        rotation from slot 0: 1 of every 4 slots spare
        order: b a - a
        task  gap  every  from slots
        b       5      4  0
        a       2      2  1
        -              4  2
      """)
  })
}

test "a longer gap makes room for a later arrival" with scenarios {
  with_tool(() => {
    input = "a 2\nb 2\nat 0 gap b 4\nat 0 arrive c 4\n"
    expect run_command("plan", input: input) == printed(0, """
      slot 0: 2 tasks admitted, by rounding gaps down to 2, 4, 8, ...
        rotation from slot 0: 0 of every 2 slots spare
        order: a b
        task  gap  every  from slots
        a       2      2  0
        b       2      2  1
      slot 0: b (gap 4) changed, in the same slots
      slot 0: c (gap 4) admitted, by rounding gaps down to 2, 4, 8, ...
        rotation from slot 0: 0 of every 4 slots spare
        order: b a c a
        task  gap  every  from slots
        a       2      2  1
        b       4      4  0
        c       4      4  2
      """)
  })
}

test "a changed gap has to span the breaks" with scenarios {
  with_tool(() => {
    input = "a 8\nat 0 break 3 5\nat 1 gap a 3\n"
    expect run_command("plan", input: input) == printed(1, """
      slot 0: 1 task admitted, by rounding gaps down to 8, 16, 32, ...
        rotation from slot 0: 7 of every 8 slots spare
        order: a - - - - - - -
        task  gap  every  from slots
        a       8      8  0
        -              8  1-7
      slot 0: break 3-5 granted, in spare slots
      slot 1: a (gap 3) refused, impossible: a gap of 3 can't span the break in slots 3-5
      in the end: 1 task
        lead-in from slot 0: a - - #break #break #break
        rotation from slot 6: 7 of every 8 slots spare
        order: - - a - - - - -
        task  gap  every  from slots
        a       8      8  8
        -              8  6-7 9-13
      """)
  })
}

test "a change of gap for a container that has left changes nothing" with scenarios {
  with_tool(() => {
    input = "a 2\nb 4\nat 1 leave b\nat 3 gap b 2\n"
    expect run_command("plan", input: input) == printed(0, """
      slot 0: 2 tasks admitted, by rounding gaps down to 2, 4, 8, ...
        rotation from slot 0: 1 of every 4 slots spare
        order: b a - a
        task  gap  every  from slots
        a       2      2  1
        b       4      4  0
        -              4  2
      slot 1: b left, which makes 1 of every 2 slots spare
      slot 3: b wasn't in the yard, so nothing changes
      in the end: 1 task
        rotation from slot 1: 1 of every 2 slots spare
        order: a -
        task  gap  every  from slots
        a       2      2  1
        -              2  2
      """)
  })
}

test "a refused change of gap counts as a refused arrival does, and the container stays"
    with scenarios {
  with_tool(() => {
    stderr = "slot 3: c (gap 2) refused, impossible: the set needs more than all the slots (about 125.0%)\n"
    expect run_command("run --slots 8", input: "a 2\nb 4\nc 4\nat 3 gap c 2\n")
      == CommandResult { ..dispatched("b a c a b a c a"), exit_code: 1, stderr }

    input = "a 2\nb 4\nc 8\nat 3 gap b 3\nat 4 arrive d 1\nat 5 gap d 9\n"
    expect run_command("run --effort 0 --slots 4", input: input).exit_code == 3
    expect run_command("plan --effort 0", input: input).stdout.lines().last_items(3) == [
      "slot 3: b (gap 3) refused, undecided: rounding found no plan, and the search ran out of effort",
      "slot 4: d (gap 1) refused, impossible: the set needs more than all the slots (about 187.5%)",
      "slot 5: d wasn't in the yard, so nothing changes",
    ]
  })
}

test "changing a gap doesn't start the container's wait afresh" with scenarios {
  with_tool(() => {
    expect run_command("run --slots 14", input: "a 8\nb 8\nat 8 gap a 5\n")
      == dispatched("a b - - - - - - a b - - a -")
  })
}

test "a gap that's corrected in the same slot makes no room for a break" with scenarios {
  with_tool(() => {
    input = "a 8\nat 7 gap a 80\nat 7 gap a 8\nat 7 break 7 13\n"
    expect run_command("plan", input: input) == printed(1, """
      slot 0: 1 task admitted, by rounding gaps down to 8, 16, 32, ...
        rotation from slot 0: 7 of every 8 slots spare
        order: a - - - - - - -
        task  gap  every  from slots
        a       8      8  0
        -              8  1-7
      slot 7: a (gap 80) changed, in the same slots
      slot 7: a (gap 8) changed, in the same slots
      slot 7: break 7-13 refused, impossible: starting from this slot, every order of visits leaves a task waiting too long
      in the end: 1 task
        rotation from slot 7: 7 of every 8 slots spare
        order: - a - - - - - -
        task  gap  every  from slots
        a       8      8  8
        -              8  7 9-14
      """)

    stderr = "slot 7: break 7-10 refused, impossible: starting from this slot, every order of visits leaves a task waiting too long\n"
    input_of_10 = "a 8\nat 7 gap a 80\nat 7 gap a 10\nat 7 break 7 10\n"
    expect run_command("run --slots 12", input: input_of_10)
      == CommandResult { ..dispatched("a - - - - - - - a - - -"), exit_code: 1, stderr }
  })
}

test "a gap can't be corrected once a break has taken the visit that was due" with scenarios {
  with_tool(() => {
    input = "a 8\nat 7 gap a 80\nat 7 break 7 13\nat 7 gap a 8\n"
    expect run_command("plan", input: input) == printed(1, """
      slot 0: 1 task admitted, by rounding gaps down to 8, 16, 32, ...
        rotation from slot 0: 7 of every 8 slots spare
        order: a - - - - - - -
        task  gap  every  from slots
        a       8      8  0
        -              8  1-7
      slot 7: a (gap 80) changed, in the same slots
      slot 7: break 7-13 granted, in a new plan
        lead-in from slot 7: #break #break #break #break #break #break #break
        rotation from slot 14: 79 of every 80 slots spare
        order: a{" -".repeat(79)}
        task  gap  every  from slots
        a      80     80  14
        -             80  15-93
      slot 7: a (gap 8) refused, impossible: starting from this slot, every order of visits leaves a task waiting too long
      """)
  })
}

test "a gap that lasts into a later slot does put off the visit that was due" with scenarios {
  with_tool(() => {
    input = "a 8\nat 6 gap a 80\nat 7 gap a 8\nat 7 break 7 13\n"
    expect run_command("run --slots 16", input: input)
      == dispatched("a - - - - - - {"#break ".repeat(7)}a -")
  })
}

// Returns a yard's description, and its last slot.
fn random_yard(seed: u64) -> (Text, Int) {
  var rng = random.new(seed), text = "", slot = 0
  for id in 0..8 {
    text.add(
      if id < 3 { "c{id} {4 + rng.below(12)}\n" } else { "at 0 arrive c{id} {2 + rng.below(20)}\n" }
    )
  }

  for _ in 0..20 {
    slot += rng.below(4)
    text.add(
      "at {slot} leave c{rng.below(8)}\nat {slot} arrive c{rng.below(8)} {2 + rng.below(20)}\n"
    )
  }

  (text, slot)
}

fn expect_run_follows_plan(input: Str, last_slot: Int, effort: Int) {
  end = last_slot + 150
  plan = run_command("plan --effort {effort}", input: input)
  run = run_command("run --effort {effort} --slots {end}", input: input)
  expected = reader.follow(plan.stdout, end)
  expect run.stdout == List.filled_by(end, slot => "{slot} {expected.visits[slot]}\n").join("")
  expect run.exit_code == plan.exit_code
  expect run.stderr.lines() == plan.stdout.lines().filter(line => line.contains("refused"))

  expect expected.stays.size >= 3
  for stay in expected.stays {
    for from in stay.from..=stay.until - stay.gap {
      expect expected.visits[from..from + stay.gap].has(stay.name)
    }
  }
}

test "run does what plan printed, and that visits everyone in every window" (seed: u64)
    with scenarios {
  (input, last_slot) = random_yard(seed)
  with_tool(() => expect_run_follows_plan(input, last_slot, 20_000))
}

// A random yard seldom puts spare slots together, so these begin that way and then go on at random.
test "run does what plan printed once spare slots have been put together" (seed: u64)
    with scenarios {
  (start, effort) = each(
    (two_of_five_leave, 0),
    ("a 4\nb 10\nc 3\nd 8\nat 5 arrive f 11\nat 5 leave b\nat 5 arrive g 10\n", 100),
  )
  var rng = random.new(seed), input: Text = start, slot = 5
  for _ in 0..6 {
    slot += rng.below(4)
    name = ["a", "b", "c", "d", "f"][rng.below(5)]
    input.add("at {slot} leave {name}\nat {slot} arrive {name} {3 + rng.below(9)}\n")
  }

  with_tool(() => expect_run_follows_plan(input, slot, effort))
}

test "run does what plan printed as breaks are booked and cancelled" (seed: u64) with scenarios {
  var rng = random.new(seed), input = "c0 9\nc1 12\nc2 20\nc3 20\nc4 7\n", slot = 0
  for _ in 0..40 {
    slot += rng.below(4)
    (name, first) = ("c{rng.below(5)}", slot + rng.below(30))
    change = match rng.below(6) {
      0 => "cancel {first} {first + rng.below(6)}"
      1 | 2 => "break {first} {first + rng.below(4)}"
      3 => "leave {name}"
      else => "arrive {name} {2 + rng.below(20)}"
    }

    input.add("at {slot} {change}\n")
  }

  with_tool(() => expect_run_follows_plan(input, slot, 20_000))
}

test "run does what plan printed as gaps are changed" (seed: u64) with scenarios {
  var rng = random.new(seed), input = "c0 9\nc1 12\nc2 20\nc3 20\nc4 7\n", slot = 0
  for _ in 0..60 {
    slot += rng.below(4)
    (name, first) = ("c{rng.below(5)}", slot + rng.below(30))
    change = match rng.below(12) {
      0 => "break {first} {first + rng.below(3)}"
      1 => "leave {name}"
      2 | 3 => "arrive {name} {2 + rng.below(20)}"
      else => "gap {name} {2 + rng.below(20)}"
    }

    input.add("at {slot} {change}\n")
  }

  effort = each(0, 20_000)
  with_tool(() => expect_run_follows_plan(input, slot, effort))
}

test "a gap is changed at the largest gaps and slots without counting up to them" with scenarios {
  with_tool(() => {
    last = task.max_number
    input =
      "a {last}\nb {last}\nat {last} gap a {last - 1}\nat {last} gap b 2\nat {last} gap b {last}"
    result = run_command("plan", input: input)
    expect result.exit_code == 0 and result.stdout.count("changed") == 3
  })
}

test "a visit far into a long rotation takes no more memory than one at its start" with scenarios {
  with_tool(() => {
    input = """
      a 100000000000000000
      b 200000000000000000
      at 0 arrive c 400000000000000000
      at 350000000000000000 gap b 100000000000000000
      """

    expect run_command("plan", input: input) == printed(0, """
      slot 0: 2 tasks admitted, by rounding gaps down to 100000000000000000, 200000000000000000, 400000000000000000, ...
        rotation from slot 0: 199999999999999997 of every 200000000000000000 slots spare
        task                 gap               every  from slots
        a     100000000000000000  100000000000000000  1
        b     200000000000000000  200000000000000000  0
        -                         100000000000000000  2-99999999999999999
        -                         200000000000000000  100000000000000000
      slot 0: c (gap 400000000000000000) admitted, in spare slots: every 400000000000000000 from slot 100000000000000000
      slot 350000000000000000: b (gap 100000000000000000) changed, in spare slots: every 100000000000000000 from slot 350000000000000000
      in the end: 3 tasks
        rotation from slot 350000000000000000: 399999999999999991 of every 400000000000000000 slots spare
        task                 gap               every  from slots
        a     100000000000000000  100000000000000000  400000000000000001
        c     400000000000000000  400000000000000000  500000000000000000
        b     100000000000000000  100000000000000000  350000000000000000
        -                         100000000000000000  350000000000000001-399999999999999999 400000000000000002-449999999999999999
        -                         200000000000000000  400000000000000000
        -                         400000000000000000  700000000000000000
      """)
  })
}

test "the spare slots between far-apart visits are listed, and the lowest is taken" with scenarios {
  with_tool(() => {
    input =
      "a 990000\nat 0 break 10 10\nat 0 arrive b 330000\nat 20 arrive d 4000000\nat 20 leave d\n"
    expect run_command("plan", input: input) == printed(0, """
      slot 0: 1 task admitted, by rounding gaps down to 990000, 1980000, 3960000, ...
        rotation from slot 0: 989999 of every 990000 slots spare
        task     gap   every  from slots
        a     990000  990000  0
        -             990000  1-989999
      slot 0: break 10-10 granted, in spare slots
      slot 0: b (gap 330000) admitted, in spare slots: once in 9, then every 990000 from slots 330009 660009 990009
      slot 20: d (gap 4000000) admitted, in spare slots: every 3960000 from slot 990001
      slot 20: d left, which makes 989996 of every 990000 slots spare
      in the end: 2 tasks
        rotation from slot 20: 989996 of every 990000 slots spare
        task     gap   every  from slots
        a     990000  990000  990000
        b     330000  990000  330009 660009 990009
        -             990000  20-330008 330010-660008 660010-989999 990001-990008 990010-990019
      """)
  })
}

test "damaged input is planned or refused, and never crashes" (position: u16, byte: u8?)
    with scenarios {
  var input = copy sample_yard
  index = Int(position) % input.size
  if byte is some(new) { input[index] = new } else { input.truncate(index) }
  with_tool(() => {
    write_file("damaged", input)
    result = run_command("plan damaged --effort 20000")
    expect result.exit_code <= 3 and (result.exit_code == 2) == result.stdout.is_empty()
  })
}

test "one long name doesn't pad every row of the table" with scenarios {
  input = "{"x".repeat(2000)} 5000\n" + List.filled_by(500, id => "c{id} 5000\n").join("")
  with_tool(() => {
    result = run_command("plan", input: input)
    expect result.exit_code == 0 and result.stdout.size < 10 * input.size
  })
}

test "a name's length only adds to the lines that have it" (seed: u64, length: u8) with scenarios {
  input = random_yard(seed).0
  name = "c0" + "x".repeat(Int(length))
  with_tool(() => {
    short = run_command("plan --effort 2000", input: input).stdout.lines()
    long = run_command("plan --effort 2000", input: input.replace("c0", name)).stdout.lines()
    expect long.size == short.size
    for at, line in long {
      renamed = line.replace(name, "c0")
      expect renamed.words().list() == short[at].words().list()
      expect renamed.size <= short[at].size + 40
    }
  })
}

test "a set is impossible however slightly it needs more than all the slots" with scenarios {
  with_tool(() => {
    input = "a 2\nb 3\nc 7\nd 43\ne 1807\nf 3263443\ng 10650056950805\n"
    expect run_command("plan", input: input) == printed(
      1,
      "slot 0: 7 tasks refused, impossible: the set needs more than all the slots (about 100.0%)",
    )
  })
}

test "a departure in slot 0 doesn't save starting tasks that are refused" with scenarios {
  with_tool(() => {
    stderr = "slot 0: 3 tasks refused, impossible: no rotation can serve gaps of 2, 3, 100\n"
    expect run_command("run --slots 5", input: "a 2\nb 3\nc 100\nat 0 leave a\n")
      == CommandResult { exit_code: 1, stderr }
  })
}

test "plan goes on after refusals, in a file with comments and Windows line ends" with scenarios {
  with_tool(() => {
    write_file(
      "day.txt",
      "# Monday\r\na 2  # cherries\r\n\r\nat 1 arrive a 4\r\nat 2 arrive b 1\r\nat 3 arrive b 2\r\n",
    )
    expect run_command("plan day.txt") == printed(1, """
      slot 0: 1 task admitted, by rounding gaps down to 2, 4, 8, ...
        rotation from slot 0: 1 of every 2 slots spare
        order: a -
        task  gap  every  from slots
        a       2      2  0
        -              2  1
      slot 1: a (gap 4) refused, since it's already in the yard
      slot 2: b (gap 1) refused, impossible: the set needs more than all the slots (about 150.0%)
      slot 3: b (gap 2) admitted, in spare slots: every 2 from slot 3
      in the end: 2 tasks
        rotation from slot 3: 0 of every 2 slots spare
        order: b a
        task  gap  every  from slots
        a       2      2  4
        b       2      2  3
      """)
  })
}

test "an undecided change of gap decides the exit code of a run that ends before a refusal"
    with scenarios {
  with_tool(() => {
    input = "a 2\nb 4\nc 8\nat 3 gap b 3\nat 6 arrive d 1\n"
    stderr = "slot 3: b (gap 3) refused, undecided: rounding found no plan, and the search ran out of effort\n"
    expect run_command("run --slots 6 --effort 0", input: input)
      == CommandResult { ..dispatched("c a b a - a"), exit_code: 3, stderr }
  })
}

test "a cancellation can split a break in two" with scenarios {
  with_tool(() => {
    expect run_command("run --slots 10", input: "a 8\nat 1 break 2 6\nat 3 cancel 4 4\n")
      == dispatched("a - #break #break - #break #break - a -")
  })
}

test "after several changes of gap in one slot, the visit is due as after the last alone"
    with scenarios {
  with_tool(() => {
    input = "a 12\nat 4 gap a 2\nat 4 gap a 24\nat 4 gap a 4\nat 4 break 4 6\n"
    expect run_command("run --slots 8", input: input)
      == dispatched("a - - - #break #break #break a")
  })
}

test "a name that's wider than the table's column is printed whole, and sticks out" with scenarios {
  with_tool(() => {
    name = "x".repeat(43)
    expect run_command("plan", input: "{name} 2\nb 2\n") == printed(0, """
      slot 0: 2 tasks admitted, by rounding gaps down to 2, 4, 8, ...
        rotation from slot 0: 0 of every 2 slots spare
        order: {name} b
        task                                      gap  every  from slots
        {name}    2      2  0
        b                                           2      2  1
      """)
  })
}
