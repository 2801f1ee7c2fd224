// A substitute learns nothing about other people's jobs. src/privacy.stet proves that of replies.
import server/scenarios { close, wait }
import ../main { with_flags }
import ./happenings { Day, Request }
import ./helpers { gather, log_in, log_in_on, receive, send, smith }

with scenarios

type HiddenId = Int where 4 <= it <= 7  // The first three absences are offered to Ann.
type Secret = bo_sends(Request) | bo_reconnects | post(Day) | cancel(HiddenId) | lengthen(HiddenId)
type AnnStep = sends(Request) | signs_in_again | waits

fn do_secretly(secret: Secret) {
  match secret {
    :bo_sends(request) => _ = send("bo", request.line())
    :bo_reconnects => {
      close("bo")
      _ = receive("office")
      _ = log_in("bo")
    }
    :post(day) => _ = send("office", "POST roy art 2027-03-0{day} 12:00 13:00")
    :cancel(id) => _ = send("office", "CANCEL {id}")
    :lengthen(id) => _ = send("office", "HOURS {id} 09:00 14:00")
  }
}

// Returns all that Ann is sent. She's first in line for math, and Bo is next, and also teaches art.
fn heard_by_ann(rounds: [(Secret, AnnStep)], has_secrets: Bool) -> List<Text> {
  var heard = List<Text>()
  with_flags(["--data", "data/{has_secrets}"], () => {
    gather(["ann", "bo"])
    _ = send("office", "ENROLL bo 2 math art")
    for job in [smith, "lee math 2027-03-02 08:00 12:00", "wu math 2027-03-02 12:00 15:00"] {
      _ = send("office", "POST {job}")
    }

    if has_secrets {
      for day in 1..=2 { do_secretly(:post(day)) }
      expect send("bo", "ACCEPT 4").has("OK")
    }

    for index, (secret, step) in rounds {
      if has_secrets { do_secretly(secret) }
      match step {
        :sends(request) => heard += send("ann", request.line())
        :signs_in_again => heard += log_in_on("phone-{index}", "ann")
        :waits => wait(2m)
      }

      heard += receive("ann")
    }

    for id in 1..=7 {
      heard += send("ann", "DECLINE {id}\nACCEPT {id}\nWITHDRAW {id}")
    }

    heard += log_in_on("tablet", "ann")
  })

  heard
}

test "a substitute hears the same whether or not there are other jobs, and whatever others do" (
  rounds: [(Secret, AnnStep); 12],
) {
  heard = heard_by_ann(rounds, has_secrets: true)
  expect heard.has("OFFER 1 {smith}")
  expect heard == heard_by_ann(rounds, has_secrets: false)
}
