// The component `c` defines each of these, and a `$` in what's expected stands for its prefix.
const defined: List<Text> = ["in", "s", "end", "steps", "var", "url", "--in", "größe"]

fn played(value: Str) -> Text {
  renamed(syntax.tidy(value), Set.of(defined), "c").replace("c__", "$")
}

test played {
  "in 1s, in-out 2s, In 3s"                   => "$in 1s,in-out 2s,In 3s"
  "1s 1.5s .5s -1s +1e+1s s"                  => "1s 1.5s .5s -1s +1e+1s $s"
  `"in", 'in', "in ", "in,in", "In", ""`      => `"$in",'$in',"in ","in,in","In",""`
  `\69 n 1s, i\6e  1s, "\69n", gr\f6 ße`      => `$in 1s,$in 1s,"$in",$größe`
  "'i\\\nn'"                                  => "'$in'"
  `in\ , in\,in, #in, @in`                    => `in\ ,in\,in,#in,@in`
  "steps(2, end) end, steps"                  => "steps(2,end) $end,$steps"
  "url(in) url('in') url(a,in) [in] (in) url" => "url(in) url('in') url(a,in) [in] (in) $url"
}

test played {
  "var(--in) --in var"                           => "var(--in) $--in $var"
  `VAR(--in, in, "in") in`                       => `VAR(--in,$in,"$in") $in`
  "var(--a, var(--in, in 1s steps(2, end)), in)" => "var(--a,var(--in,$in 1s steps(2,end)),$in)"
  "steps(2, var(--a, end)) end"                  => "steps(2,var(--a,end)) $end"
  "var (--a, in) 'var'(--a, in)"                 => "$var (--a,in) '$var'(--a,in)"
  "var(--a, )"                                   => "var(--a, )"
  "env(in, in), attr(in type(in), in)"           => "env(in,$in),attr(in type(in),$in)"
  "if(style(--a: in): in, s; media(in): end; else: in)" => "if(style(--a: in): $in,$s; media(in): $end; else: $in)"
}

test "a value with no defined name in it stays as written" (text: Text) {
  value = syntax.tidy(text) catch _ { return }
  expect renamed(value, Set(), "c") == value
}

test "`animation` and `animation-name` take names, with any vendor prefix" {
  expect takes_animation_names(
    "{each("", "-webkit-", "-moz-", "-ms-", "-o-")}animation{each("", "-name")}"
  )
}

test "a property that only looks like `animation` takes no names" {
  expect not takes_animation_names(each("--animation", "animation-timeline", "caret-animation"))
}
