#!/bin/sh
# Nothing but the desk's matches may depend on what's in the bags. So with those taken out, the page
# has to build to the very same files, whatever the bags hold. That covers every screen in every
# state, and the routes that the compiler doesn't follow: a public constant, or a second `embed`.
set -eu

copy=$(mktemp -d)
trap 'rm -rf "$copy"' EXIT
mkdir "$copy/site"
cp package.stet "$copy"
cp -R site/index.html site/style.css site/public site/src "$copy/site"
cd "$copy"

inventory=site/src/rules/unclaimed.txt
cp $inventory logged.txt
sed 's/|.*/| nothing much/' logged.txt > emptied.txt

build_both() {
  for bags in logged emptied; do
    cp $bags.txt $inventory
    rm -rf $bags
    stet build
    mv site/tmp/site $bags
  done
}

build_both
if diff -rq logged emptied > /dev/null; then
  echo "Even the desk is the same with other contents, so this script would miss a leak."
  exit 1
fi

# The matches keep their imports and parameters, and draw nothing of the bags.
matches=site/src/desk/matches.stet
{ grep '^import' $matches; grep '^pub view Matches(.*{$' $matches; echo '  <hr/>'; echo '}'; } > stub
mv stub $matches
rm site/src/desk/matches.css
build_both
if ! diff -rq logged emptied; then
  echo "Something other than the desk's matches depends on what's in the unclaimed bags."
  exit 1
fi
