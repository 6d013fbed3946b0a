// Arrivals and departures, with no break ahead.
import server/scenarios { run_command }
import ../main { printed, with_tool }
import ../task

// With no effort, f can only get in by putting spare slots together.
pub const two_of_five_leave =
  "a 5\nb 5\nc 5\nd 5\ne 5\nat 5 leave b\nat 5 leave d\nat 5 arrive f 3\n"

// These gaps are too tight for rounding, and the search finds them a rotation of 216 slots.
fn crowded_yard() -> Text {
  gaps = [10, 11, 12, 15, 16, 17, 18, 18, 20, 20, 22, 39, 41, 42, 51, 53, 53, 63, 66, 73]
  List.filled_by(gaps.size, at => "c{at + 1} {gaps[at]}\n").join("")
}

test "a name can't arrive twice, and can come back after a refusal or a departure" with scenarios {
  with_tool(() => {
    input = "a 1\nat 1 arrive a 2\nat 2 arrive b 2\nat 3 leave b\nat 4 leave a\nat 4 arrive b 2"
    expect run_command("plan", input: input).stdout.lines()[5..10] == [
      "slot 1: a (gap 2) refused, since it's already in the yard",
      "slot 2: b (gap 2) refused, impossible: the set needs more than all the slots (about 150.0%)",
      "slot 3: b wasn't in the yard, so nothing changes",
      "slot 4: a left, which makes 1 of every 1 slots spare",
      "slot 4: b (gap 2) admitted, in spare slots: every 2 from slot 4",
    ]

    result = run_command("run --slots 6", input: input)
    expect result.stdout == "0 a\n1 a\n2 a\n3 a\n4 b\n5 -\n"
    expect result.exit_code == 1 and result.stderr.lines().size == 2
  })
}

test "the largest gaps and slots are planned without counting up to them" with scenarios {
  with_tool(() => {
    last = task.max_number
    input = "a {last}\nb 3\nat {last} arrive c {last}\nat {last} arrive d 2\nat {last} leave b"
    result = run_command("plan --effort 1000", input: input)
    expect result.stderr == "" and result.stdout.contains("in the end: 2 tasks")
  })
}

test "a container is swapped for another like it" with scenarios {
  with_tool(() => {
    input = crowded_yard() + "at 225 leave c20\nat 225 arrive new 73\n"
    expect run_command("plan", input: input) == printed(0, """
      slot 0: 20 tasks admitted, by search
        rotation from slot 0: 0 of every 216 slots spare
        task  gap  every  from slots
        c1     10    216  4 12 22 32 42 52 62 72 80 90 100 110 120 130 140 150 160 170 180 190 200 210
        c2     11    216  3 13 24 35 46 57 68 77 88 99 109 119 129 139 149 159 169 179 189 199 209
        c3     12    216  2 14 26 38 50 61 73 81 93 105 117 128 138 148 158 168 178 188 198 208
        c4     15    216  10 25 40 55 70 78 92 107 122 137 152 167 182 197 212
        c5     16    216  7 23 39 54 69 85 101 116 132 147 163 177 193 207
        c6     17    216  6 21 37 53 67 79 96 113 127 144 161 176 192 206
        c7     18    216  5 20 36 51 66 84 102 118 136 154 172 187 204
        c8     18    216  1 19 34 49 65 76 94 112 126 143 157 175 191 205
        c9     20    216  17 31 47 63 75 95 115 135 155 174 194 214
        c10    20    216  0 18 33 48 64 83 103 123 142 162 181 201
        c11    22    216  9 30 45 60 82 104 125 146 166 186 203
        c12    39    216  29 59 98 134 173 211
        c13    41    216  16 56 97 133 171 202
        c14    42    216  15 44 86 114 153 195
        c15    51    216  43 91 131 165 215
        c16    53    216  41 89 124 164 213
        c17    53    216  8 58 106 141 183
        c18    63    216  28 87 121 156 196
        c19    66    216  11 71 108 145 184
        c20    73    216  27 74 111 151 185
      slot 225: c20 left, which makes 5 of every 216 slots spare
      slot 225: new (gap 73) admitted, in spare slots: every 216 from slots 243 290 327 367 401
      in the end: 20 tasks
        rotation from slot 225: 0 of every 216 slots spare
        task  gap  every  from slots
        c1     10    216  228 238 248 258 268 278 288 296 306 316 326 336 346 356 366 376 386 396 406 416 426 436
        c2     11    216  229 240 251 262 273 284 293 304 315 325 335 345 355 365 375 385 395 405 415 425 435
        c3     12    216  230 242 254 266 277 289 297 309 321 333 344 354 364 374 384 394 404 414 424 434
        c4     15    216  226 241 256 271 286 294 308 323 338 353 368 383 398 413 428
        c5     16    216  239 255 270 285 301 317 332 348 363 379 393 409 423 439
        c6     17    216  237 253 269 283 295 312 329 343 360 377 392 408 422 438
        c7     18    216  236 252 267 282 300 318 334 352 370 388 403 420 437
        c8     18    216  235 250 265 281 292 310 328 342 359 373 391 407 421 433
        c9     20    216  233 247 263 279 291 311 331 351 371 390 410 430
        c10    20    216  234 249 264 280 299 319 339 358 378 397 417 432
        c11    22    216  225 246 261 276 298 320 341 362 382 402 419
        c12    39    216  245 275 314 350 389 427
        c13    41    216  232 272 313 349 387 418
        c14    42    216  231 260 302 330 369 411
        c15    51    216  259 307 347 381 431
        c16    53    216  257 305 340 380 429
        c17    53    216  274 322 357 399 440
        c18    63    216  244 303 337 372 412
        c19    66    216  227 287 324 361 400
        new    73    216  243 290 327 367 401
      """)
  })
}

test "spare slots are put together, whatever the effort" with scenarios {
  with_tool(() => {
    expect run_command("plan --effort 0", input: two_of_five_leave) == printed(0, """
      slot 0: 5 tasks admitted, by rounding gaps down to 5, 10, 20, ...
        rotation from slot 0: 0 of every 5 slots spare
        order: a b c d e
        task  gap  every  from slots
        a       5      5  0
        b       5      5  1
        c       5      5  2
        d       5      5  3
        e       5      5  4
      slot 5: b left, which makes 1 of every 5 slots spare
      slot 5: d left, which makes 2 of every 5 slots spare
      slot 5: f (gap 3) admitted, in spare slots: every 5 from slots 6 8
      in the end: 4 tasks
        rotation from slot 5: 0 of every 5 slots spare
        order: a f c f e
        task  gap  every  from slots
        a       5      5  5
        c       5      5  7
        e       5      5  9
        f       3      5  6 8
      """)
  })
}

test "the search comes before putting spare slots together" with scenarios {
  with_tool(() => {
    expect run_command("plan", input: two_of_five_leave) == printed(0, """
      slot 0: 5 tasks admitted, by rounding gaps down to 5, 10, 20, ...
        rotation from slot 0: 0 of every 5 slots spare
        order: a b c d e
        task  gap  every  from slots
        a       5      5  0
        b       5      5  1
        c       5      5  2
        d       5      5  3
        e       5      5  4
      slot 5: b left, which makes 1 of every 5 slots spare
      slot 5: d left, which makes 2 of every 5 slots spare
      slot 5: f (gap 3) admitted, by search
        lead-in from slot 5: a
        rotation from slot 6: 0 of every 5 slots spare
        order: c f e a f
        task  gap  every  from slots
        a       5      5  9
        c       5      5  6
        e       5      5  8
        f       3      5  7 10
      """)
  })
}

test "a container in several spare slots is visited, and leaves, like any other" with scenarios {
  with_tool(() => {
    input = two_of_five_leave + "at 12 leave f\n"
    expect run_command("run --slots 20 --effort 0", input: input) == printed(0, """
      0 a
      1 b
      2 c
      3 d
      4 e
      5 a
      6 f
      7 c
      8 f
      9 e
      10 a
      11 f
      12 c
      13 -
      14 e
      15 a
      16 -
      17 c
      18 -
      19 e
      """)
  })
}

test "an arrival stays undecided if the spare slots won't do" with scenarios {
  with_tool(() => {
    input = "a 5\nb 5\nc 5\nd 5\ne 5\nat 5 leave b\nat 5 leave c\nat 5 arrive f 3\n"
    expect run_command("plan --effort 0", input: input) == printed(3, """
      slot 0: 5 tasks admitted, by rounding gaps down to 5, 10, 20, ...
        rotation from slot 0: 0 of every 5 slots spare
        order: a b c d e
        task  gap  every  from slots
        a       5      5  0
        b       5      5  1
        c       5      5  2
        d       5      5  3
        e       5      5  4
      slot 5: b left, which makes 1 of every 5 slots spare
      slot 5: c left, which makes 2 of every 5 slots spare
      slot 5: f (gap 3) refused, undecided: rounding found no plan, and the search ran out of effort
      in the end: 3 tasks
        rotation from slot 5: 2 of every 5 slots spare
        order: a - - d e
        task  gap  every  from slots
        a       5      5  5
        d       5      5  8
        e       5      5  9
        -              5  6-7
      """)
  })
}

test "the spare slots that an arrival can do without are left for the next" with scenarios {
  with_tool(() => {
    input = "a 7\nb 7\nc 7\nd 7\ne 7\nf 7\ng 7\n"
      + "at 7 leave d\nat 7 leave e\nat 7 leave g\nat 7 arrive x 4\nat 8 arrive y 7\n"
    expect run_command("plan --effort 0", input: input) == printed(0, """
      slot 0: 7 tasks admitted, by rounding gaps down to 7, 14, 28, ...
        rotation from slot 0: 0 of every 7 slots spare
        order: a b c d e f g
        task  gap  every  from slots
        a       7      7  0
        b       7      7  1
        c       7      7  2
        d       7      7  3
        e       7      7  4
        f       7      7  5
        g       7      7  6
      slot 7: d left, which makes 1 of every 7 slots spare
      slot 7: e left, which makes 2 of every 7 slots spare
      slot 7: g left, which makes 3 of every 7 slots spare
      slot 7: x (gap 4) admitted, in spare slots: every 7 from slots 10 13
      slot 8: y (gap 7) admitted, in spare slots: every 7 from slot 11
      in the end: 6 tasks
        rotation from slot 8: 0 of every 7 slots spare
        order: b c x y f x a
        task  gap  every  from slots
        a       7      7  14
        b       7      7  8
        c       7      7  9
        f       7      7  12
        x       4      7  10 13
        y       7      7  11
      """)
  })
}

test "an arrival can take a lead-in's spare slots" with scenarios {
  with_tool(() => {
    input = "a 4\nb 10\nc 3\nd 8\nat 5 arrive f 11\nat 5 leave b\nat 5 arrive g 10\n"
    expect run_command("plan --effort 100", input: input) == printed(0, """
      slot 0: 4 tasks admitted, by rounding gaps down to 3, 6, 12, ...
        rotation from slot 0: 0 of every 6 slots spare
        order: b a c d a c
        task  gap  every  from slots
        a       4      3  1
        b      10      6  0
        c       3      3  2
        d       8      6  3
      slot 5: f (gap 11) admitted, by search
        lead-in from slot 5: c b a
        rotation from slot 8: 0 of every 8 slots spare
        order: c d a c f c a b
        task  gap  every  from slots
        a       4      8  10 14
        b      10      8  15
        c       3      8  8 11 13
        d       8      8  9
        f      11      8  12
      slot 5: b left, which makes 1 of every 8 slots spare
      slot 5: g (gap 10) admitted, in spare slots: once in 6, then every 8 from slot 15
      in the end: 5 tasks
        lead-in from slot 5: c g a
        rotation from slot 8: 0 of every 8 slots spare
        order: c d a c f c a g
        task  gap  every  from slots
        a       4      8  10 14
        c       3      8  8 11 13
        d       8      8  9
        f      11      8  12
        g      10      8  15
      """)
  })
}

test "a swap is admitted however long the rotation is" with scenarios {
  with_tool(() => {
    input = two_of_five_leave
      + "at 5 leave e\nat 5 arrive slow 100000000\nat 6 leave f\nat 9 arrive g 3\n"
    result = run_command("plan --effort 0", input: input)
    expect result.stdout.lines().filter(line => line.starts_with("slot")).last_items(2) == [
      "slot 6: f left, which makes 50331647 of every 83886080 slots spare",
      "slot 9: g (gap 3) admitted, in spare slots: every 5 from slots 11 13",
    ]
    expect result.exit_code == 0
  })
}
