// Holds a paragraph in the picture's sky, where it hides no square and takes no touch.
pub view Caption(is_sky_taken: Bool = false, children: view(), ...div) {
  <div class="caption" class.aside={is_sky_taken} ...>children()</div>
}
