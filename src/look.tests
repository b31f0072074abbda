import system { FakeDisk }
import ./helpers/program { Program, end }
import ./helpers/scripts { group_of_three, script_of }

with Fs, Disk, FileInfo, FileControl = FakeDisk.new()

test "each sign has the same color in the panes, the script, the comparison and the help" {
  steps = "Ann removes Ben; Ben removes Cy; Ann exchanges with Ben; Cy leaves; Ann says \"Hi\"; 9. Ann removes Cy; Ann passes #9 to Dee; Dee leaves"
  (typed, symbols) = each(("", "✗…∥!⊘"), ("c", "✗!⊘"), ("?", "✗…∥!⊘"))
  runs =
    Program(script_of("{group_of_three}; {steps}"), "{end}{typed}", (200, 60)).frame.runs().join([])
  for symbol in symbols.chars {
    drawn = runs.filter(part => part.text.contains("{symbol}"))
    expect not drawn.is_empty()
    for part in drawn {
      expect part.style.color == match symbol {
        '…' => :blue
        '∥' => :magenta
        '!' => :yellow
        else => :red
      }
    }
  }
}
