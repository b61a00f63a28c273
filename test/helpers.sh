# What the scripts share. It has no #! line, so it isn't run as a test.

# Checks that the file $1 has the text $2.
expect_text() {
  grep -qF -- "$2" "$1" || { echo "expected '$2' in $1, which ends: $(tail -20 "$1")"; exit 1; }
}
