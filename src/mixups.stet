// Refuses two files whose summaries show that they may be the wrong ones, or in the wrong order.
import ./document { Document }
import ./refusal { Refusal }

// `again` and `clean` are the user's options, and each lifts one refusal.
pub fn check(issued: Document, draft: Document, again: Bool, clean: Bool) {
  if issued.summary is not none and draft.summary is none and not clean {
    fail Refusal {
      message: "the issued copy has a revision summary and the draft has none, so the files may be "
        + "swapped; name the issued copy first, or add --clean if the draft was written in a clean copy",
    }
  }

  found = draft.summary else return
  number = issued.next_revision()
  if found.revision != number and found.revision != number - 1 {
    fail Refusal {
      message: "the draft comes from revision {found.revision}, but the issued copy is "
        + (if number == 1 { "unrevised" } else { "revision {number - 1}" })
        + "; name the last issued copy first, and then a draft that was made from it",
    }
  }

  if found.revision == number and not again {
    fail Refusal {
      message: "the draft is already marked as revision {number}; if that revision went out, "
        + "name its copy as ISSUED, and if not, add --again",
    }
  }

  // This comes last, since it says to delete the summary that shows a mix-up.
  if not found.is_intact {
    fail Refusal {
      message: "the draft's revision summary has been typed in, and replacing it would lose those words; "
        + "move out any that matter, and delete it along with its two [[revmark]] lines",
    }
  }
}
