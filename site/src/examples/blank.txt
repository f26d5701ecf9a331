screen Home
  heading "Hello"
  text
  button "Next" primary -> Second

screen Second
  link "Back" -> Home
