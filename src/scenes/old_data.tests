// Data that earlier relays saved still opens. There are three sets of it, oldest first.
import server/scenarios
import ./helpers { confirm_each, crash, fill_disk, join, send, sign_in, spoken, with_server }

with scenarios

// The relay saved these before drafts had a settled part. Ann had defined "ms", taken the turn and
// given "I have ms" verbatim, and Bo had replied.
const files_before_settled = embed "../../test/data-before-settled/"

// The relay saved these before it had AUTOHOLD or KNOCK. Ann had chosen sentences, taken the turn
// and typed "Tea", and Bo had replied.
const files_before_autohold = embed "../../test/data-before-autohold/"

// The relay saved these when a call's row had its drafts. Ann had the turn, Bo had replied "hi" 60
// times, and each had a draft of 4,096 bytes. Ann had also defined "ms" and given Cy "I have ms"
// verbatim, and he had typed "Are you".
const files_with_drafts_in_calls = embed "../../test/data-with-drafts-in-calls/"

// Starts the relay on the files that an earlier one saved.
fn with_saved_data(files: [(Str, [u8])], scene: fn()) {
  paths = files.map(((name, _)) => "data/{name}")
  with_server(files: List.filled_by(paths.size, i => (paths[i][..], files[i].1[..])), scene)
}

test "nothing is settled in a draft that an earlier relay saved" {
  with_saved_data(files_before_settled, () => {
    expect join("ann", "bo").has("DRAFT I have ms")
    expect spoken(send("ann", "SEND")) == ["SAID 1 I have my sister", "TEXT Milk?", "END 2"]
  })
}

test "AUTOHOLD is off and no knock stands in what an earlier relay saved" {
  with_saved_data(files_before_autohold, () => {
    expect sign_in("ann", "ann") == ["WELCOME sentences 0 ann", "RING bo"]
    expect send("ann", "AUTOHOLD") == ["AUTOHOLD off", "OK"]
    expect send("ann", "CALL bo") == ["OK", "DRAFT Tea", "TURN yours", "PARTNER away"]
  })
}

test "a call that an earlier relay saved can be confirmed on a full disk, and keeps its drafts" {
  with_saved_data(files_with_drafts_in_calls, () => {
    _ = join("ann", "bo")
    _ = join("bo", "ann")
    fill_disk()
    expect send("ann", "RELEASE").last() == "END 61"
    confirm_each(last: 61)

    crash()
    expect join("ann", "bo").has("DRAFT {"a".repeat(4_096)}")
    expect join("bo", "ann").has("DRAFT {"b".repeat(4_096)}")
  })
}

test "a draft that an earlier relay saved rings until it's erased, and stays settled" {
  with_saved_data(files_with_drafts_in_calls, () => {
    expect sign_in("ann", "ann") == ["WELCOME words 0 ann", "RING bo", "RING cy"]
    expect join("cy", "ann").has("DRAFT Are you")
    _ = send("cy", "CLEAR")

    expect sign_in("tablet", "ann") == ["WELCOME words 0 ann", "RING bo"]
    expect sign_in("phone", "cy") == ["WELCOME words 0 cy", "RING ann"]
    expect spoken(send("tablet", "CALL cy\nSEND")) == ["SAID 1 I have ms"]
  })
}
