# A helper for the scripts here.
#
# `vary FROM TO EDIT...` copies a file, with each sed edit in turn. It ends the script if an edit
# changes nothing, so that a variant can't quietly stay the same as its original.
vary() {
  variant=$2
  cp "$1" "$variant"
  shift 2
  for edit in "$@"; do
    sed "$edit" "$variant" > edited.tmp
    if cmp -s "$variant" edited.tmp; then
      echo "$edit changes nothing in $variant" >&2
      exit 1
    fi
    mv edited.tmp "$variant"
  done
}
