// A dialog's heading, with its "Close" button.
pub view DialogTop(children: view(), on.close) {
  <header class="dialog-top">
    <h2>children()</h2>
    <button class="small" on.click={on.close()}>"Close"</button>
  </header>
}
