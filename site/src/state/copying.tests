// A browser that won't copy.
pub data Refusing {}

pub Refusing is Copier {
  fn copy_text(self, _text: Str) -> Copier.copy_text { :refused }
}
