// The code that joining may need.
import json
import server/scenarios { anonymous, as_user, checkpoint, count_writes_containing, wait }
import ./route_steps {
  join_with, log_in, outcome_of, serving, sign_up, stopped_start, try_login, with_machine,
}

with scenarios

const spring = `"spring-class"`

test "while a code is set, joining needs it, and it's never shown" {
  with_machine(() => {
    since = checkpoint()
    serving("JOIN_CODE=spring-class", () => {
      missing = anonymous().post("/join", `{"name":"ann","password":"ann password"}`)
      wrong = join_with("ann", `"Spring-class"`)
      expect outcome_of(missing) == "403 bad_code" and wrong.body == missing.body
      expect try_login("ann", "ann password").status() == 401

      joined = join_with("ann", spring)
      expect joined.status() == 200 and joined.int_at("role") == 0
      expect as_user("ann").with_login(joined).get("/dishes").status() == 200

      (hidden, taken) = (join_with("ann", `"Spring-class"`), join_with("ann", spring))
      expect hidden.status() == 403 and hidden.body == wrong.body
      expect outcome_of(taken) == "409 taken"
      expect not [missing, wrong, joined, hidden, taken].any(
        reply => reply.contains("spring-class")
      )

      by_form = anonymous().post("/join", "name=bo&password=bo+password&code=spring-class", :form)
      expect by_form.status() == 200
      wait(10s)  // The log of writes is written a little later.
    })

    expect since.was_logged("POST /join") and since.places_reached("spring-class") == []
    expect count_writes_containing("spring-class") == 0
  })
}

const near_misses: List<Text> = [
  `""`,
  `"spring-clas"`,
  `"spring-classs"`,
  `" spring-class"`,
  `"spring-class\n"`,
  `"spring-class\u0000"`,
  `["spring-class"]`,
  "null",
  "true",
  "12345678",
]

test "only the exact code will do, and without the setting any is ignored" {
  with_machine(() => {
    serving("JOIN_CODE=spring-class", () => {
      for code in near_misses { expect outcome_of(join_with("ann", code)) == "403 bad_code" }
    })

    serving("", () => {
      for at, code in near_misses { expect join_with("ann{at}", code).status() == 200 }
    })
  })
}

test "changing the code affects only those who haven't joined" {
  with_machine(() => {
    ann = serving(
      "JOIN_CODE=spring-class",
      () => as_user("ann").with_login(join_with("ann", spring)),
    )
    serving("JOIN_CODE=autumn-class", () => {
      expect ann.get("/dishes").status() == 200 and log_in("ann").get("/dishes").status() == 200
      expect outcome_of(join_with("bo", spring)) == "403 bad_code"
      expect join_with("bo", `"autumn-class"`).status() == 200
    })

    serving("", () => {
      expect sign_up("cy").get("/dishes").status() == 200
      expect join_with("di", `"a wrong one"`).status() == 200
    })
  })
}

test "a code of under 8 characters stops the start" {
  with_machine(() => {
    ann = serving("", () => sign_up("ann"))
    for code in ["seven77", "", "семьсот"] {
      message = stopped_start("JOIN_CODE={code}")
      expect message.contains("JOIN_CODE") and (code == "" or not message.contains(code))
    }

    for at, code in ["eight888", "восемь88", " spaces "] {
      serving("JOIN_CODE='{code}'", () => {
        expect ann.get("/dishes").status() == 200
        expect join_with("bo{at}", json.quote(code)).status() == 200
      })
    }
  })
}
