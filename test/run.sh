#!/bin/sh
# Tests the output and exit codes of the built program, $PROGRAM. streams.py has the checks
# of files that are also standard output or standard error.
set -eu

# Runs a command, saves what it prints in the files out and err, and checks its exit code.
expect_exit() {
  expected_code=$1
  shift
  code=0
  "$@" > out 2> err || code=$?
  if [ "$code" != "$expected_code" ]; then
    echo "$*: expected exit code $expected_code, but got $code: $(cat err)"
    exit 1
  fi
}

expect_text() {
  grep -qF -- "$2" "$1" || { echo "expected '$2' in $1, but got: $(cat "$1")"; exit 1; }
}

make_original() {
  { printf head; head -c 100000 /dev/zero; printf tail; } > in
}

make_target() {
  head -c 100008 /dev/zero > target
}

make_pack() {
  make_original
  expect_exit 0 "$PROGRAM" in --pack pack
}

expect_map_of_original() {
  expect_text out 'filler       4  100004  100000'
}

not_utf8=$(printf 'in\377')

check_a_map_and_a_copy() {
  make_original
  expect_exit 0 "$PROGRAM" in
  expect_map_of_original

  make_target
  expect_exit 0 "$PROGRAM" in --apply target
  cmp in target
}

check_the_help() {
  expect_exit 0 "$PROGRAM" --help
  expect_text out usage
  expect_text out '  --whole-blocks  '
}

check_files_that_cannot_be_mapped() {
  expect_exit 1 "$PROGRAM" missing
  expect_text err 'no such file or folder'

  # A file in /proc says that its size is 0, and mustn't be mapped as empty.
  if [ -f /proc/version ]; then expect_exit 1 "$PROGRAM" /proc/version; fi
}

# A pipe can't be read at an offset, and mustn't hang the command.
check_that_pipes_and_devices_are_refused() {
  make_original
  mkfifo pipe
  expect_exit 1 "$PROGRAM" pipe
  expect_exit 1 "$PROGRAM" pipe --from-pack
  expect_exit 1 "$PROGRAM" in --apply pipe
  for name in pipe /dev/null; do
    expect_exit 1 "$PROGRAM" in --pack "$name"
    expect_text err 'a pipe, a socket or a device'
  done

  test -p pipe
}

check_that_the_source_is_no_target_under_any_name() {
  make_pack
  for name in in pack; do
    cp "$name" "${name}_before"
    ln "$name" "hard_$name"
    ln -s "$name" "soft_$name"
  done

  for link in '' hard_ soft_; do
    expect_exit 1 "$PROGRAM" in --apply "${link}in"
    expect_text err 'the target is the original itself'
    expect_exit 1 "$PROGRAM" pack --from-pack --apply "${link}pack"
    expect_text err 'the target is the pack itself'
  done

  cmp in in_before
  cmp pack pack_before
}

check_a_name_that_is_only_a_link_to_an_open_file() {
  make_original
  expect_exit 0 "$PROGRAM" /dev/stdin < in
  expect_map_of_original
}

# The sandbox around holes.c can't open these, and that mustn't get them refused.
check_files_that_the_sandbox_cannot_open() {
  make_original
  cp in "$not_utf8"
  cp in deleted
  exec 7< deleted
  rm deleted
  for name in "$not_utf8" /dev/fd/7; do
    make_target
    expect_exit 0 "$PROGRAM" "$name" --apply /dev/fd/8 8<> target
    expect_map_of_original
    cmp in target
  done
}

# A link to a pack stays, and a name needn't be UTF-8.
check_the_names_that_a_pack_can_replace() {
  make_original
  echo older > pack
  echo older > "$not_utf8"
  ln -s pack soft_pack
  expect_exit 0 "$PROGRAM" in --pack soft_pack
  test -L soft_pack
  expect_exit 0 "$PROGRAM" in --pack "$not_utf8"
  expect_text pack blankmap-pack
  cmp pack "$not_utf8"
}

check_that_a_new_target_gets_the_usual_mode_under_any_name() {
  make_pack
  mkdir folder
  umask 027
  for name in made folder/made "$PWD/folder/../absolute" "$not_utf8.made"; do
    expect_exit 0 "$PROGRAM" pack --from-pack --apply "$name" --create
    cmp in "$name"
    test "$(stat -c %a "$name")" = 640
  done
}

check_that_a_private_original_gives_files_of_the_usual_mode() {
  make_original
  chmod 600 in
  umask 022
  expect_exit 0 "$PROGRAM" in --pack pack
  expect_exit 0 "$PROGRAM" in --apply copy --create
  test "$(stat -c %a pack) $(stat -c %a copy)" = '644 644'
}

# Nothing is made for a missing folder or a link that leads nowhere, or left if the filling fails.
check_that_a_file_that_cannot_be_made_leaves_nothing() {
  make_pack
  mkdir folder
  mkfifo pipe
  ln -s nowhere dangling
  head -c 9000000 /dev/zero | tr '\0' x > large
  names=$(ls -A)
  for name in no_folder/made no_folder/ dangling pipe folder; do
    expect_exit 1 "$PROGRAM" pack --from-pack --apply "$name" --create
  done

  expect_exit 1 sh -c 'ulimit -f 8000; "$PROGRAM" large -f 120 --apply too_large --create'
  expect_exit 1 sh -c 'ulimit -f 8000; "$PROGRAM" large --pack too_large'
  test "$(ls -A)" = "$names"
}

# A run doesn't remove a hidden file that it reads, under any name, unless that's another hard link.
check_that_a_hidden_file_is_kept_while_it_is_read() {
  make_pack
  mkdir folder
  hidden=.k.af63e64c8601fd8a.saving~
  ln -s "$hidden" soft_hidden
  for options in '--pack k' '--apply k --create' '--from-pack --apply k --create'; do
    cp pack "$hidden"
    ln -f "$hidden" hard_hidden
    for name in "$hidden" "folder/../$hidden" soft_hidden /dev/stdin; do
      expect_exit 1 "$PROGRAM" "$name" $options < "$hidden"
      expect_text err 'is a hidden file of'
      cmp pack "$hidden"
    done

    expect_exit 0 "$PROGRAM" hard_hidden $options
    cmp pack hard_hidden
    rm k
  done
}

# Each check has an empty folder and a shell of its own. Its name is printed first, since a failing
# `test` says nothing.
for check in \
  check_a_map_and_a_copy \
  check_the_help \
  check_files_that_cannot_be_mapped \
  check_that_pipes_and_devices_are_refused \
  check_that_the_source_is_no_target_under_any_name \
  check_a_name_that_is_only_a_link_to_an_open_file \
  check_files_that_the_sandbox_cannot_open \
  check_the_names_that_a_pack_can_replace \
  check_that_a_new_target_gets_the_usual_mode_under_any_name \
  check_that_a_private_original_gives_files_of_the_usual_mode \
  check_that_a_file_that_cannot_be_made_leaves_nothing \
  check_that_a_hidden_file_is_kept_while_it_is_read
do
  echo "$check"
  mkdir "$check"
  (cd "$check"; "$check")
done
