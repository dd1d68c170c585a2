# Writes users of every edit, for the kinds of value in kinds.stet.in.
. test/support/user.sh

# Each is ITEM,JOINT,KEY. Every kind is an item once and a joint once, and a key if it's Ordered.
every_kind="
  text,float,version float,byte,tuple byte,list,array list,lists,usd lists,array,name
  array,tuple,frozen tuple,optional,lists optional,map,list map,deque,byte deque,frozen,float
  frozen,leg,text leg,folder,text folder,parcel,text parcel,name,text name,span,text span,usd,text
  usd,rule,text rule,nothing,text nothing,version,text version,sequence,text sequence,tree,text
  tree,text,text"

# uses KINDS: prints the code of `works`, which makes every edit with each of KINDS.
uses() {
  cat test/support/every_edit.stet.in
  echo
  cat test/support/kinds.stet.in
  printf '\nfn works() -> Bool {\n  true\n'
  for kinds in $1; do echo "    and use_every_edit($kinds)"; done
  echo '}'
}

# program FIRST_LINE KINDS: prints a program, which should print true.
program() {
  printf '%s\n\n' "$1"
  uses "$2"
  printf '\nfn main() { Console.print("{works()}") }\n'
}

# library FIRST_LINE KINDS: prints a public library, whose `it_works` should return true.
library() {
  printf 'pub module\n\n%s\n\n' "$1"
  uses "$2"
  printf '\nexport fn it_works() -> Bool { works() }\n'
}
