// What each instruction does to the current path.
part of analysis

// Runs one instruction. Returns the next place, or none if this path ends here.
fn Explorer.step(edit self, place: Place) -> Place? {
  address = place.address
  instruction = @program.instructions[address]
  operands = instruction.operands
  @observe(address)

  // A run that goes wrong stops, so only the values that are accepted go on.
  for position, operand in operands {
    if not @narrow(operand, faults.accepted(instruction.operation, position)) { return none }
  }

  match instruction.operation {
    :set => {
      source = @symbol_of(operands[0])
      @bind(address, @facts.copy_of(source))
    }
    :input => @assign(address, @pool.add_value(Value.any_integer()))
    :compute(:less) => @bind(address, try @compare(operands, :less))
    :compute(operator) => @assign(address, @compute(operands, operator))
    :equal => @bind(address, try @compare(operands, :equal))
    :new(fields) => {
      if @heap.has(Site(address)) { @settle() }
      slots = List.filled_by(fields.size, i => slot(Int(fields[i]), @value_of(operands[i])))
      @assign(address, @allocate(address, Site(address), slots.sorted_by(each => each.key)))
      @facts.note(:made(Site(address)))
    }
    :load(field) => {
      object = @symbol_of(operands[0])
      @bind(address, try @facts.load(object, u32(Int(field)), edit @heap, edit @pool))
    }
    :store(field) => {
      sites = @sites_of(operands[0])
      stored = @value_of(operands[1])
      @facts.settle_field(sites, u32(Int(field)), edit @heap, edit @pool)
      @heap.store(sites, u32(Int(field)), stored, edit @pool)
      @facts.note(:wrote(u32(Int(field))))
    }
    :jump(target) => return place.at(target)
    :branch(target) => {
      @fork(operands[0], place.at(target))
      if not @narrow(operands[0], :falsy) { return none }
    }
    :assert | :print => {}
    :call(function) => return @call(place, @program.functions[function])
    :leave => {
      @leave(place, @value_of(operands[0]))
      return none
    }
  }

  place.at(address + 1)
}

fn Explorer.observe(edit self, address: Address) {
  @recorder.note_reached(address)
  for position, operand in @program.instructions[address].operands {
    read = @value_of(operand)
    @recorder.note_read(address, position, read, edit @pool)
  }
}

fn slot(key: Int, value: ValueId) -> Slot { Slot { key: u32(key), value } }

// Makes an object or a frame for the instruction at this address, and returns it.
fn Explorer.allocate(edit self, address: Address, site: Site, take slots: List<Slot>) -> ValueId {
  // With collection, it starts clean unless a live variable reaches an older one from its site.
  claim if @collection is :on {
    is_shared = (old @heap).has(site) and (old self).search_at(address).reaches(site)
    @heap.count(site, @pool) == if is_shared { Count.many } else { :one }
      and (is_shared or @heap.find(site) is some(made) and @pool.summary(made).slots == old slots)
  }

  if @heap.has(site) { @collect(address) }
  @heap.allocate(site, slots, edit @pool)
  @pool.add_value(Value.of(:object(site)))
}

fn Explorer.compute(edit self, operands: [Operand], operator: Operator) -> ValueId {
  left = @value_of(operands[0])
  right = @value_of(operands[1])
  results = value.compute(operator, @pool.values.get(left), @pool.values.get(right))
  @pool.add_value(results)
}

fn Explorer.compare(edit self, operands: [Operand], test: Test) -> Symbol? {
  left = @symbol_of(operands[0])
  right = @symbol_of(operands[1])
  @facts.compare(Comparison { test, left, right }, @heap, edit @pool)
}

// Keeps just the operand's values that pass the filter, and returns whether the path goes on.
fn Explorer.narrow(edit self, operand: Operand, filter: Filter) -> Bool {
  filter is :anything or @learn(@symbol_of(operand), filter)
}

fn Explorer.learn(edit self, symbol: Symbol, filter: Filter) -> Bool {
  @facts.learn(symbol, @pool.only(@facts.set_of(symbol), filter), @heap, edit @pool)
}

fn Explorer.symbol_of(edit self, operand: Operand) -> Symbol {
  if operand is :variable(variable) { return @registers[variable] }
  constant = @value_of(operand)
  @facts.constant(constant)
}

fn Explorer.value_of(edit self, operand: Operand) -> ValueId {
  match operand {
    :variable(variable) => @value_in(variable)
    :integer(integer) => @pool.add_value(Value.of(:integer(integer)))
    :null => null_id
  }
}

fn Explorer.sites_of(edit self, operand: Operand) -> List<Site> {
  id = @value_of(operand)
  @pool.values.get(id).sites.list()
}

fn Explorer.assign(edit self, address: Address, written: ValueId) {
  @bind(address, @facts.fresh(written))
}

fn Explorer.bind(edit self, address: Address, symbol: Symbol) {
  variable = @program.instructions[address].to else panic("this instruction has a variable")
  @registers[variable] = symbol
  @recorder.note_written(address, @facts.set_of(symbol), edit @pool)
}
