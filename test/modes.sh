#!/bin/sh
# Checks the modes of the files that the program makes.
set -eu
. "$(dirname "$0")/helpers.sh"
umask 022

# Usage: has_mode FILE MODE
has_mode() {
  mode=$(stat -L -c %a "$1")
  test "$mode" = "$2" || fail "$1 has mode $mode, and not $2"
}

"$PROGRAM" sample --rows 50 > list
"$PROGRAM" compress list -o archive > /dev/null

for run in "compress list" "decompress archive"; do
  set -- $run
  mkdir "$1"
  for modes in 600:600 400:600 640:640 644:644 444:644 777:644; do
    chmod "${modes%:*}" "$2"
    "$PROGRAM" $run -o "$1/$modes" > /dev/null
    has_mode "$1/$modes" "${modes#*:}"
  done

  # A pipe's own mode is 600, but it denies nothing.
  cat "$2" | "$PROGRAM" "$1" /dev/stdin -o "$1/piped" > /dev/null
  has_mode "$1/piped" 644

  # It's the files that links lead to that count, and the links stay.
  chmod 640 "$2"
  ln -s "../$2" "$1/input"
  ln -s target "$1/link"
  "$PROGRAM" "$1" "$1/input" -o "$1/link" > /dev/null
  test -L "$1/link"
  has_mode "$1/target" 640

  # In a folder with a default ACL, the umask doesn't apply. This one gives everyone everything.
  mkdir "$1/shared"
  python3 - "$1/shared" <<'END'
import errno, os, struct, sys
acl = struct.pack("<I", 2) + b"".join(struct.pack("<HHi", who, 7, -1) for who in (1, 4, 32))
try:
    os.setxattr(sys.argv[1], "system.posix_acl_default", acl)
except OSError as failure:
    if failure.errno != errno.ENOTSUP: raise
END
  "$PROGRAM" $run -o "$1/shared/out" > /dev/null
  has_mode "$1/shared/out" 640
done

# It's the mode of the base in a folder that counts, and not the folder's.
mkdir store
chmod 644 list
cp archive store/base
chmod 644 store/base
"$PROGRAM" compress list -o repeat --base store/base --quiet
for modes in 755:600:600 755:640:640 700:644:644; do
  set -- $(echo $modes | tr : ' ')
  chmod "$1" store
  chmod "$2" store/base
  "$PROGRAM" decompress repeat --base store -o "$modes"
  has_mode "$modes" "$3"
done

# Usage: share FILE, which does as `chmod 600 FILE; setfacl -m u:1001:r FILE`
share() {
  python3 - "$1" <<'END'
import errno, os, struct, sys
entries = [(1, 6, -1), (2, 4, 1001), (4, 0, -1), (16, 4, -1), (32, 0, -1)]
acl = struct.pack("<I", 2) + b"".join(struct.pack("<HHi", *entry) for entry in entries)
try:
    os.setxattr(sys.argv[1], "system.posix_acl_access", acl)
except OSError as failure:
    if failure.errno != errno.ENOTSUP: raise
    with open(os.environ["SKIP_FILE"], "w") as note: note.write("this disk has no access lists")
    sys.exit(1)
END
}

# A file that's shared with one colleague has mode 640, although its group can't read it.
cp list ours
cp archive ours.mpk
share ours || { test -s "$SKIP_FILE"; exit 0; }
share ours.mpk
for run in "compress ours" "decompress ours.mpk" "compress list --base ours.mpk"; do
  "$PROGRAM" $run -o private > /dev/null
  has_mode private 600
  rm private
done

# Each file that's read counts, and no other does. Nor does an attribute of another kind.
for guarded in list archive repeat store/base; do
  for file in list archive repeat store/base; do
    cat $file > plain
    mv plain $file
    python3 -c 'import os, sys; os.setxattr(sys.argv[1], "user.job", b"4502")' $file
  done

  share $guarded
  chmod 644 $guarded
  for run in "compress list:list" "compress list --base store/base:list store/base" \
    "decompress archive --base store/base:archive" \
    "decompress repeat --base store:repeat store/base"; do
    case " ${run#*:} " in *" $guarded "*) wanted=600 ;; *) wanted=644 ;; esac
    "$PROGRAM" ${run%:*} -o new > /dev/null
    has_mode new $wanted
    test "$(ls -l new | cut -c 11)" != +
    rm new
  done
done

# A file that's replaced keeps its mode.
"$PROGRAM" compress ours -o compress/piped --quiet
has_mode compress/piped 644

# The unfinished file is private too, here while a named pipe with an access list is waited for.
mkfifo pipe
share pipe
{
  for _ in $(seq 1200); do
    stat -c %a compress/shared/.slow.* > unfinished 2> /dev/null && break
    sleep 0.05
  done

  cat list
} > pipe &
"$PROGRAM" compress pipe -o compress/shared/slow --quiet
test "$(cat unfinished)" = 600
has_mode compress/shared/slow 600
