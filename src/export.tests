import ./fixtures { if_has, if_lacks, step }
import ./kiosk { Screen }

test "the document has the whole flow and each traveler's results" {
  whole = Plan {
    screens: [
      Screen { name: "Find", seconds: 15, collects: ["booking"] },
      Screen { name: "Pets", seconds: 50, needs: ["booking"], turns_away: ["pet"] },
      Screen { name: "Pass", seconds: 8, prints: true },
    ],
    travelers: [
      Traveler { name: "A | <b>", weight: 3, traits: ["bags"] },
      Traveler { name: "Owner", weight: 1, traits: ["bags", "pet"] },
    ],
  }

  steps = [
    step("Find"),
    if_has("bags", [if_lacks("pet", [step("Find")]), step("Pets")]),
    step("Pass"),
  ]
  expect document(whole, Arrangement { name: "Plan #1", steps }) == """
    # Plan \\#1

    ## Flow

    - **Find** (0:15): collects booking
    - *Only travelers with bags:*
      - *Only travelers without pet:*
        - **Find** (0:15): collects booking
      - **Pets** (0:50): needs booking; turns away pet
    - **Pass** (0:08): prints

    ## Travelers

    | Traveler | Traits | Weight | Time | Wasted | Ending | Asked again for |
    |-|-|-:|-:|-:|-|-|
    | A \\| \\<b\\> | bags | 3 | 1:28 | 0:15 | finishes | booking at Find |
    | Owner | bags, pet | 1 | 1:05 | 1:05 | is sent to a desk at Pets |  |

    Average 82.3 s, 27.5 s wasted, 0.8 repeated questions. 25% go to a desk.

    """
}

test "an arrangement that breaks a rule has no document, even with no sample travelers" {
  whole = Plan { ..Plan.sample(), travelers: [] }
  expect whole.arrangements.map(arrangement => document(whole, arrangement) is not none)
    == [true, true, false]
}
