import tasks

test "Stet gives a canceled task's cleanup the time that an abort counts on" {
  left = tasks.cancel_when(() => as_cleanup(() => tasks.deadline_left()), () => {})
  expect cleanup_time - 10ms <= left <= cleanup_time
}

// This is how long NOTES.md says that an abort may wait for a shot's result.
expect cleanup_time - time_to_disarm == 3s
