# Generator Load Checker

Finds an order for switching on a food truck's appliances without overloading its generator.
