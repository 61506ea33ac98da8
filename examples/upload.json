{"games": [{
  "date": "1985-11-02",
  "visitor": {
    "team": "AGU",
    "lineup": ["abreu", "batista", "cruz", "diaz", "estevez", "feliz", "gomez", "herrera", "inoa"],
    "pitcher": "jimenez",
    "box": {
      "batting": {
        "abreu":   {"AB": 4, "R": 1, "H": 2, "RBI": 0, "SB": 1},
        "batista": {"AB": 3, "R": 0, "H": 0, "RBI": 0, "SH": 1},
        "cruz":    {"AB": 3, "R": 0, "H": 1, "RBI": 1, "SF": 1},
        "diaz":    {"AB": 4, "R": 1, "H": 1, "RBI": 1, "HR": 1},
        "estevez": {"AB": 2, "R": 0, "H": 0, "RBI": 0, "BB": 1},
        "feliz":   {"AB": 3, "R": 0, "H": 0, "RBI": 0},
        "gomez":   {"AB": 3, "R": 0, "H": 1, "RBI": 0, "CS": 1},
        "herrera": {"AB": 3, "R": 0, "H": 0, "RBI": 0},
        "inoa":    {"AB": 3, "R": 0, "H": 0, "RBI": 0}
      },
      "pitching": {
        "jimenez": {"OUTS": 25, "H": 6, "R": 2, "ER": 1, "BB": 1, "SO": 4},
        "lora":    {"OUTS": 0, "H": 1, "R": 1, "ER": 1, "BB": 0, "SO": 0}
      }
    }
  },
  "home": {
    "team": "LIC",
    "lineup": ["mejia", "nunez", "ortiz", "pena", "quezada", "reyes", "sosa", "tavarez", "urena"],
    "pitcher": "vargas",
    "box": {
      "batting": {
        "mejia":   {"AB": 4, "R": 0, "H": 2, "RBI": 0},
        "nunez":   {"AB": 4, "R": 0, "H": 0, "RBI": 0},
        "ortiz":   {"AB": 4, "R": 1, "H": 1, "RBI": 0},
        "pena":    {"AB": 3, "R": 0, "H": 1, "RBI": 1, "2B": 1, "BB": 1},
        "yan":     {"AB": 0, "R": 1, "H": 0, "RBI": 0},
        "quezada": {"AB": 3, "R": 0, "H": 1, "RBI": 0},
        "zapata":  {"AB": 1, "R": 1, "H": 1, "RBI": 2, "HR": 1},
        "reyes":   {"AB": 3, "R": 0, "H": 0, "RBI": 0},
        "sosa":    {"AB": 3, "R": 0, "H": 1, "RBI": 0, "3B": 1},
        "tavarez": {"AB": 3, "R": 0, "H": 0, "RBI": 0},
        "urena":   {"AB": 3, "R": 0, "H": 0, "RBI": 0}
      },
      "pitching": {
        "vargas": {"OUTS": 27, "H": 5, "R": 2, "ER": 2, "BB": 1, "SO": 5, "WP": 1}
      }
    }
  },
  "plays": [
    "T1 abreu S8", "T1 batista SB 1-2", "T1 batista SH13 2-3", "T1 cruz SF9 3-H", "T1 diaz K",
    "B1 mejia S7", "B1 nunez G643 1X2", "B1 ortiz F8",
    "T2 estevez BB", "T2 feliz FC64 1X2", "T2 gomez P4", "T2 herrera K",
    "B2 pena G53", "B2 quezada S9", "B2 reyes K", "B2 sosa L6",
    "T3 inoa G43", "T3 abreu F7", "T3 batista G63",
    "B3 tavarez F9", "B3 urena K", "B3 mejia G13",
    "T4 cruz L4", "T4 diaz HR7", "T4 estevez K", "T4 feliz G53",
    "B4 nunez P6", "B4 ortiz E5", "B4 pena D8 1-H(UR)", "B4 quezada G43 2-3", "B4 reyes F7",
    "T5 gomez S8", "T5 herrera K+CS 1X2", "T5 inoa F8",
    "B5 sosa T9", "B5 tavarez K", "B5 urena F8 3XH",
    "T6 abreu S7", "T6 batista WP 1-2", "T6 batista F9", "T6 cruz S7 2XH B-2", "T6 diaz P2",
    "B6 mejia G63", "B6 nunez F8", "B6 ortiz S9", "B6 pena FC54 1X2",
    "T7 estevez G63", "T7 feliz F7", "T7 gomez G31",
    "B7 quezada K", "B7 reyes G53", "B7 sosa F9",
    "T8 herrera G43", "T8 inoa K", "T8 abreu L5",
    "B8 tavarez P3", "B8 urena G63", "B8 mejia S8", "B8 nunez F7",
    "T9 batista F8", "T9 cruz G3", "T9 diaz F9",
    "B9 ortiz G43", "B9 pena BB", "B9 SUB LIC yan for pena", "B9 PITCHER AGU lora",
    "B9 SUB LIC zapata for quezada", "B9 zapata HR9 1-H"
  ]
}]}
