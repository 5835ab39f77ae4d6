import extra/code_view

table Tool | title: Str           | command: Str {
  linux    | "Linux"              | `find . -type f -printf '%s\t%TF\t%p\n' > ~/listing.txt`
  mac      | "macOS"              | `find . -type f -exec stat -t '%F' -f '%z%t%Sm%t%N' {} + > ~/listing.txt`
  windows  | "Windows PowerShell" | `gci -Recurse -File -Force | select FullName, Length, @{n='Date'; e={$_.LastWriteTime.ToString('s')}} | Export-Csv ~\listing.txt -Encoding UTF8`
}

pub view ListingHelp() {
  <details>
    <summary>"How do I get a listing?"</summary>
    <div class="stack">
      <p>
        "Run one of these in the folder that you back up, and open listing.txt from your home folder. "
        "What "<code>"rsync --list-only -r"</code>" or "<code>"rclone lsl"</code>
        " prints works too, as do three columns from a spreadsheet."
      </p>
      for tool in Tool.all {
        <code_view.Code text={tool.command} title={tool.title} line_numbers={false} wrap/>
      }
    </div>
  </details>
}
