// Generated jobs whose worst strip is hard to find, kept for the tests of the climb.
import ./helpers { Slack, Workshop }

// Its rise has two peaks, and the higher is where the shim is stiff and the lower ceramic soft.
pub const twin_rise = Workshop {
  ceramic: 9,
  shim: 17,
  glue: 3,
  ceramic_modulus: 16,
  shim_modulus: 10,
  glue_modulus: 4,
  d31: 13,
  volts: 13,
  width: 7,
  length: 13,
  overhang: 17,
  drag: 8,
  rest: 9,
  stop: 5,
  skin: 19,
  press: 3,
  slack: Slack {
    ceramic: 3,
    shim: 15,
    glue: 10,
    ceramic_modulus: 18,
    shim_modulus: 17,
    d31: 8,
    volts: 20,
    width: 16,
    rest: 11,
    stop: 14,
  },
}

// Generated jobs in which a simpler climb fell short.
pub const hard_workshops: List<Workshop> = [
  Workshop { ceramic: 4, shim: 1, volts: 20, length: 10, rest: 18, slack: Slack { ceramic: 20 } },
  Workshop {
    ceramic: 11,
    shim: 11,
    glue: 14,
    ceramic_modulus: 2,
    d31: 19,
    volts: 13,
    width: 11,
    length: 2,
    drag: 10,
    slack: Slack { ceramic: 11, shim: 11, ceramic_modulus: 9 },
  },
  Workshop {
    ceramic: 1,
    shim: 4,
    ceramic_modulus: 1,
    shim_modulus: 18,
    d31: 1,
    volts: 4,
    length: 19,
    rest: 19,
    slack: Slack { shim: 12, ceramic_modulus: 13, shim_modulus: 1, d31: 17, volts: 2, rest: 14 },
  },
  Workshop {
    ceramic: 7,
    shim: 9,
    glue: 7,
    ceramic_modulus: 17,
    shim_modulus: 12,
    glue_modulus: 18,
    volts: 9,
    length: 18,
    drag: 1,
    rest: 20,
    slack: Slack { ceramic: 14, shim: 14, glue: 11, ceramic_modulus: 14, shim_modulus: 6 },
  },
  Workshop {
    shim: 13,
    glue: 2,
    ceramic_modulus: 8,
    shim_modulus: 11,
    drag: 9,
    slack: Slack { shim: 13, ceramic_modulus: 13 },
  },
  Workshop {
    ceramic: 3,
    glue: 4,
    shim_modulus: 20,
    drag: 4,
    slack: Slack { ceramic: 5, shim: 10, glue: 17, ceramic_modulus: 19, shim_modulus: 16 },
  },
  Workshop {
    ceramic: 10,
    shim: 1,
    glue: 1,
    ceramic_modulus: 1,
    d31: 7,
    volts: 9,
    width: 6,
    length: 18,
    drag: 14,
    rest: 3,
    slack: Slack {
      ceramic: 10,
      shim: 2,
      glue: 7,
      ceramic_modulus: 15,
      d31: 1,
      volts: 4,
      width: 8,
      length: 15,
      rest: 19,
    },
  },
  Workshop {
    ceramic: 3,
    shim: 10,
    ceramic_modulus: 18,
    shim_modulus: 18,
    drag: 11,
    slack: Slack { ceramic: 10, shim: 18, ceramic_modulus: 18, shim_modulus: 10 },
  },
  Workshop {
    ceramic: 4,
    shim: 18,
    glue: 6,
    ceramic_modulus: 5,
    shim_modulus: 3,
    glue_modulus: 20,
    length: 19,
    rest: 2,
    skin: 9,
    press: 5,
    min_height: 3,
    slack: Slack { ceramic: 8, shim: 9, glue: 12, ceramic_modulus: 19, d31: 4, volts: 11, rest: 6 },
  },
  Workshop {
    ceramic: 13,
    shim: 16,
    glue: 18,
    ceramic_modulus: 15,
    shim_modulus: 2,
    glue_modulus: 9,
    d31: 3,
    volts: 10,
    length: 18,
    drag: 9,
    rest: 10,
    slack: Slack {
      ceramic: 11,
      shim: 15,
      glue: 2,
      ceramic_modulus: 10,
      shim_modulus: 19,
      d31: 2,
      volts: 20,
      width: 1,
      length: 10,
      rest: 16,
    },
  },
  twin_rise,
]

// Its shim has one peak of strain by the pin, and a higher one at the clamp of a different strip.
pub const hidden_peak = Workshop {
  ceramic: 2,
  shim: 9,
  glue: 10,
  ceramic_modulus: 1,
  shim_modulus: 9,
  glue_modulus: 16,
  d31: 3,
  volts: 10,
  width: 10,
  length: 5,
  overhang: 12,
  stop: 10,
  slack: Slack {
    ceramic: 18,
    shim: 5,
    glue: 18,
    ceramic_modulus: 7,
    shim_modulus: 11,
    d31: 1,
    volts: 6,
    width: 4,
    length: 1,
    rest: 12,
    stop: 13,
  },
}
