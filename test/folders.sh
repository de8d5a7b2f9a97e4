#!/bin/sh
# Tries the built program, $PROGRAM, on folders of bases with real links, names and modes.
set -eu
umask 022

mkdir store
"$PROGRAM" sample --rows 50 > jan
"$PROGRAM" sample --rows 60 > feb
"$PROGRAM" compress jan -o store/jan.mpk --quiet
"$PROGRAM" compress feb -o feb.mpk --base store/jan.mpk --quiet

# Usage: restores ARCHIVE FOLDER
restores() { "$PROGRAM" decompress "$1" --base "$2" | cmp - feb; }

# The folder may itself be a link, and the archive may be one that leads out of it.
ln -s store linked
ln -s ../feb.mpk store/feb.mpk
for folder in linked linked/ "$PWD/store"; do
  restores feb.mpk "$folder"
  restores store/feb.mpk "$folder"
done

# A name needn't be UTF-8.
latin=$(printf 'store/j\344n.mpk')
cp store/jan.mpk "$latin"
"$PROGRAM" compress feb -o latin.mpk --base "$latin" --quiet
restores latin.mpk store

# It's the base's mode that narrows a new output's, and not the folder's.
for modes in 755:600:600 755:640:640 700:644:644; do
  set -- $(echo $modes | tr : ' ')
  chmod "$1" store
  chmod "$2" store/jan.mpk
  "$PROGRAM" decompress feb.mpk --base store -o "$modes"
  test "$(stat -c %a "$modes")" = "$3"
done

# A link is followed within the folder, but not out of it.
cp store/jan.mpk outside.mpk
mv store/jan.mpk store/real.mpk
for target in real.mpk "$PWD/store/real.mpk"; do
  ln -sf "$target" store/jan.mpk
  restores feb.mpk store
done

leads_out="store/jan.mpk leads out of the folder; name it with --base to use it"
for target in ../outside.mpk "$PWD/outside.mpk" gone jan.mpk; do
  rm store/jan.mpk
  ln -s "$target" store/jan.mpk
  code=0
  "$PROGRAM" decompress feb.mpk --base store > printed 2> error || code=$?
  test $code -eq 3
  test ! -s printed
  case $target in
    *outside.mpk) test "$(cat error)" = "mailpack: $leads_out" ;;
    *) grep -q '^mailpack: "store/jan.mpk"' error ;;
  esac || { cat error; exit 1; }
done
