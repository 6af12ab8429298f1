// Whole newsletters that declare one thing by an older name and a newer one.
import ./inliner { inline_styles }

test "an older name is written beside the newer one, with the winner last" {
  source = `<style>p{word-wrap:break-word;overflow-wrap:break-word} .a{overflow-wrap:anywhere} `
    + `div{color:red} i{top:0;inset:0}</style><p>a</p><p class="a">b</p>`
    + `<div style="overflow-wrap:anywhere;word-wrap:break-word">c</div><i>d</i>`
  expect inline_styles(source).html
    == `<p style="word-wrap: break-word; overflow-wrap: break-word">a</p>`
      + `<p class="a" style="word-wrap: break-word; overflow-wrap: anywhere">b</p>`
      + `<div style="color: red; overflow-wrap: anywhere; word-wrap: break-word">c</div>`
      + `<i style="top: 0; inset: 0">d</i>`
}
