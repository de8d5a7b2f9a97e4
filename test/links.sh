#!/bin/sh
# Checks what comes of each kind of link that a folder may have for a base, however that link is
# reached and however the folder is named.
set -eu
. "$(dirname "$0")/helpers.sh"
cd -P .

latin=$(printf 'j\344n')
mkdir -p store/old other/store store2
"$PROGRAM" sample --rows 5 > list
"$PROGRAM" compress list -o jan --quiet
"$PROGRAM" compress list -o feb --base jan --quiet
for name in store/real store/old/real "store/$latin" other/store/jan other/store/far store2/real; do
  cp jan "$name"
done

ln -s store linked
ln -s ../other store/away
ln -s old store/near
ln -s .. store/old/up
ln -s loop store/loop

advice="leads out of the folder; name it with --base to use it"

# Usage: gives used|out|unreadable FOLDER TARGET
gives() {
  for first in "$3" hop near/up/hop "$PWD/store/hop"; do
    rm -f store/jan store/hop
    ln -s "$first" store/jan
    ln -s "$3" store/hop
    case $1 in
      used) "$PROGRAM" decompress feb --base "$2" > printed 2>&1 && cmp printed list ;;
      out) (is_refused 3 "$advice" decompress feb --base "$2") &&
        test "$(cat error)" = "mailpack: ${2%/}/jan $advice" ;;
      unreadable) (is_refused 3 "^mailpack: \"${2%/}/jan\": " decompress feb --base "$2") ;;
    esac || fail "$2, by $first to $3, wasn't $1"
  done
}

for folder in store store/ linked linked/ "$PWD/store" "$PWD/linked" other/../store; do
  for target in real ./old//real near/../real old/up/real "$latin" "$PWD/store/real" \
    "$PWD/store/near/real"; do
    gives used "$folder" "$target"
  done

  for target in ../jan .. ../gone ../store/real old/../../jan old/up/../jan away/store/jan / \
    /dev/null "$PWD/jan" "$PWD/store2/real" "$PWD/store/../jan" "$PWD/other/store/jan" \
    "$PWD/other/store/far"; do
    gives out "$folder" "$target"
  done

  for target in gone old/gone gone/../../jan real/../../jan loop jan "$PWD/store/gone"; do
    gives unreadable "$folder" "$target"
  done
done

# The archive may itself be a link that leads out of the folder.
ln -s ../feb store/feb
ln -sf real store/jan
for folder in linked linked/ "$PWD/store"; do
  "$PROGRAM" decompress store/feb --base "$folder" | cmp - list
done

# A link may also name the folder as the command line does.
gives used linked "$PWD/linked/real"
gives used "$PWD/linked" "$PWD/linked/real"
gives used other/../store "$PWD/other/../store/real"

# By the folder's full path or its own name, a link to a namesake is known if both have that file.
cp jan other/store/real
gives out store "$PWD/other/store/real"
gives out "$PWD/store" "$PWD/other/store/real"

# An earlier mistake is reported by itself, and the advice works.
is_refused 2 32M decompress feb --base store -m 1M
"$PROGRAM" decompress feb --base store/jan | cmp - list

# The folder may be the working one.
cd store
test "$("$PROGRAM" decompress ../feb --base . 2>&1)" = "mailpack: ./jan $advice"
