// Holds a paragraph where it hides no square and takes no touch. That's in the picture's sky, or in
// the window's lower right corner if the sky is taken.
pub view Caption(is_sky_taken: Bool = false, children: view(), ...div) {
  <div class="caption" class.aside={is_sky_taken} ...>children()</div>
}
