#!/bin/sh
# Tests the output and exit codes of the built program, $PROGRAM. It runs in an empty folder.
set -eu

# Runs a command, saves what it prints in the files out and err, and checks its exit code.
expect_exit() {
  expected_code=$1
  shift
  code=0
  "$@" > out 2> err || code=$?
  if [ "$code" != "$expected_code" ]; then
    echo "$*: expected exit code $expected_code, but got $code: $(cat err)"
    exit 1
  fi
}

expect_text() {
  grep -qF -- "$2" "$1" || { echo "expected '$2' in $1, but got: $(cat "$1")"; exit 1; }
}

{ printf head; head -c 100000 /dev/zero; printf tail; } > in
expect_exit 0 "$PROGRAM" in
expect_text out 'filler       4  100004  100000'

# A pipe can't be read at an offset, and mustn't hang the command.
mkfifo pipe
expect_exit 1 "$PROGRAM" pipe
expect_exit 1 "$PROGRAM" in --apply pipe

# The original is recognized under any name.
ln in hard_link
ln -s in soft_link
for name in hard_link soft_link; do
  expect_exit 1 "$PROGRAM" in --apply "$name"
  expect_text err 'the target is the original itself'
done

# A name that's only a link to an open file works too.
expect_exit 0 "$PROGRAM" /dev/stdin < in
expect_text out 'filler       4  100004  100000'

# The sandbox around holes.c can't open these, and that mustn't get them refused.
not_utf8=$(printf 'in\377')
cp in "$not_utf8"
cp in deleted
exec 7< deleted
rm deleted
for name in "$not_utf8" /dev/fd/7; do
  head -c 100008 /dev/zero > target
  expect_exit 0 "$PROGRAM" "$name" --apply /dev/fd/8 8<> target
  expect_text out 'filler       4  100004  100000'
  cmp in target
done

head -c 100008 /dev/zero > target
expect_exit 0 "$PROGRAM" in --apply target
cmp in target

expect_exit 1 "$PROGRAM" missing
expect_text err 'no such file or folder'

# A pack can't take the place of anything but a regular file.
for name in pipe /dev/null; do
  expect_exit 1 "$PROGRAM" in --pack "$name"
  expect_text err 'a pipe, a socket or a device'
done

echo older > pack
ln -s pack soft_pack
test -p pipe

# A link to a pack stays, and a name needn't be UTF-8.
expect_exit 0 "$PROGRAM" in --pack soft_pack
test -L soft_pack
expect_exit 0 "$PROGRAM" in --pack "$not_utf8"
cmp pack "$not_utf8"

# A pack is protected as an original is.
cp pack pack_before
ln pack hard_pack
for name in pack soft_pack hard_pack; do
  expect_exit 1 "$PROGRAM" pack --from-pack --apply "$name"
  expect_text err 'the target is the pack itself'
done

expect_exit 1 "$PROGRAM" pipe --from-pack
cmp pack pack_before

# A new target gets the usual mode, under any name.
mkdir folder
for name in made folder/made "$PWD/folder/../absolute" "$not_utf8.made"; do
  (umask 027; expect_exit 0 "$PROGRAM" pack --from-pack --apply "$name" --create)
  cmp in "$name"
  test "$(stat -c %a "$name")" = 640
done

# So do a new pack and a new target whose original is private.
cp in private
chmod 600 private
(umask 022; expect_exit 0 "$PROGRAM" private --pack private.pack)
(umask 022; expect_exit 0 "$PROGRAM" private --apply private.copy --create)
test "$(stat -c %a private.pack) $(stat -c %a private.copy)" = '644 644'

# Nothing is made for a missing folder or a link that leads nowhere, or left if the filling fails.
ln -s nowhere dangling
names=$(ls -A)
for name in no_folder/made no_folder/ dangling pipe folder; do
  expect_exit 1 "$PROGRAM" pack --from-pack --apply "$name" --create
done

head -c 9000000 /dev/zero | tr '\0' x > folder/large
expect_exit 1 sh -c 'ulimit -f 8000; "$PROGRAM" folder/large -f 120 --apply too_large --create'
expect_exit 1 sh -c 'ulimit -f 8000; "$PROGRAM" folder/large --pack too_large'
test "$(ls -A)" = "$names"

# A run doesn't remove a hidden file that it reads, under any name, unless that's another hard link.
hidden=.k.af63e64c8601fd8a.saving~
ln -s "$hidden" soft_hidden
for options in '--pack k' '--apply k --create' '--from-pack --apply k --create'; do
  cp pack "$hidden"
  ln -f "$hidden" hard_hidden
  for name in "$hidden" "folder/../$hidden" soft_hidden /dev/stdin; do
    expect_exit 1 "$PROGRAM" "$name" $options < "$hidden"
    expect_text err 'is a hidden file of'
    cmp pack "$hidden"
  done

  expect_exit 0 "$PROGRAM" hard_hidden $options
  cmp pack hard_hidden
  rm k
done

expect_exit 0 "$PROGRAM" --help
expect_text out usage
expect_text out '  --whole-blocks  '

# A file in /proc says that its size is 0, and mustn't be mapped as empty.
if [ -f /proc/version ]; then expect_exit 1 "$PROGRAM" /proc/version; fi
